#!/usr/bin/env python3
"""Stalls the built server's log. Calls have to go on, and each has to be logged once or counted."""
import re
import select
import subprocess
import time

from harness import Client, expect_clean_exit, running_server

CALLS = 30_000  # Their lines are about four times what the pipe and the server can hold.
REPLIES = {"ann": "RING desk", "bo": "BUSY unavailable", "cy": "DIVERT voicemail unavailable"}

# These are in seconds. All the calls together take about two.
MAX_FOR_A_RING, MAX_FOR_ANOTHER_REPLY, MAX_FOR_ALL_CALLS = 20, 2, 40


def call(number):
    """The number is the caller, so that the call's line can be found. Few ring, as those wait for the disk."""
    callee = "ann" if number % 100 == 0 else ["bo", "cy"][number % 2]
    trunk.socket.settimeout(MAX_FOR_A_RING if callee == "ann" else MAX_FOR_ANOTHER_REPLY)
    assert trunk.ask(f"CALL {callee} {number}") == REPLIES[callee]


def call_without_reading_the_log(numbers):
    began = time.monotonic()
    for number in numbers:
        call(number)
        assert time.monotonic() - began < MAX_FOR_ALL_CALLS, "the log is holding up calls"


def read_log():
    """Reads until the log has been quiet for two seconds, or has ended."""
    text = b""
    while select.select([server.stderr], [], [], 2)[0] and (more := server.stderr.read(1 << 16)):
        text += more
    return text.decode()


def check_log(text, numbers):
    logged = [int(n) for n in re.findall(r'^info: routed \S+ caller="(\d+)" .* at="\S+Z"$', text, re.M)]
    unwritten = sum(int(n) for n in re.findall(r"^\((\d+) lines? \S+n't written: ", text, re.M))
    print(f"{len(logged)} logged, and {unwritten} counted")
    assert len(set(logged)) == len(logged), "a call was logged twice"
    assert set(logged) <= set(numbers)
    assert len(logged) + unwritten == len(numbers), "the log doesn't add up"
    assert unwritten > 0, "the log never fell far enough behind to test that"


with running_server(stderr=subprocess.PIPE) as server:
    trunk = Client(timeout=MAX_FOR_A_RING)
    trunk.set(
        "ADD ann UTC",
        "FOLLOW ann all daily 00:00-24:00 desk",
        "CAP ann 1000 1",
        "ADD bo UTC",
        "ADD cy UTC",
        "DIVERT cy voicemail",
    )

    # The count comes with the next line.
    call_without_reading_the_log(range(CALLS))
    text = read_log()
    call(CALLS)
    check_log(text + read_log(), range(CALLS + 1))

    # A second stall is counted afresh, and if no line follows it, the count comes at the shutdown.
    later = range(CALLS + 1, 2 * CALLS + 1)
    call_without_reading_the_log(later)
    text = read_log()
    server.terminate()
    check_log(text + server.stderr.readall().decode(), later)
    expect_clean_exit(server)
