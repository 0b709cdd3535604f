#!/usr/bin/env python3
"""Runs the built server on real sockets: many trunks at once, the largest state, and a kill.

The test runner starts this in an empty folder, and sets PROGRAM and PORT.
"""
import datetime
import os
import resource
import socket
import subprocess
import time
from concurrent.futures import ThreadPoolExecutor
from pathlib import Path

PORT = int(os.environ["PORT"])
TOKENS = {user: os.urandom(16).hex() for user in ["admin", "trunk", "ann"]}
CALLEES, RULES, CALENDARS, HOLIDAYS, RINGS = 1000, 64, 300, 1000, 1000
ENTRIES = 200
DEVICES = " ".join(f"{i}".ljust(96, "x") for i in range(10))


def launch(data="data", **options):
    return subprocess.Popen(
        [os.environ["PROGRAM"], "--listen", f"127.0.0.1:{PORT}", "--data", data],
        env={**os.environ, "TOKENS": ",".join(f"{user}:{token}" for user, token in TOKENS.items())},
        stdout=subprocess.PIPE,
        stderr=open("log", "a"),
        umask=0o022,  # so that it's the server that keeps its files private
        **options,
    )


def start_server(**options):
    server = launch(**options)
    assert server.stdout.readline().startswith(b"listening on "), open("log").read()[-2000:]
    return server


class Client:
    def __init__(self, user="admin"):
        self.socket = socket.create_connection(("127.0.0.1", PORT), timeout=60)
        self.replies = self.socket.makefile("r")
        if user:
            self.set(f"AUTH {TOKENS[user]}")

    def ask(self, request):
        self.socket.sendall(f"{request}\n".encode())
        return self.replies.readline().rstrip("\n")

    def set(self, request):
        reply = self.ask(request)
        assert reply == "OK", (request[:80], reply)

    def listing(self, request):
        count = int(self.ask(request).removeprefix("OK "))
        return [self.replies.readline().rstrip("\n") for _ in range(count)]


def on_many_connections(count, work):
    with ThreadPoolExecutor(200) as pool:
        return list(pool.map(lambda i: work(Client(), i), range(count)))


def add_largest_calendar(client, i):
    days = (datetime.date(2000, 1, 1) + datetime.timedelta(n) for n in range(HOLIDAYS))
    client.set(f"HOLIDAYS country-{i} {' '.join(map(str, days))}")


def add_largest_callee(client, i):
    client.set(f"ADD c{i} Europe/Berlin")
    client.set(f"OBSERVE c{i} country-{i % CALENDARS}")
    client.set(f"CAP c{i} {RINGS} 86400")
    client.set(f"BREAKTHROUGH c{i} {DEVICES}")
    for rule in range(RULES):
        client.set(f"FOLLOW c{i} r{rule} daily 00:00-24:00 {DEVICES}")


def fill_the_office():
    on_many_connections(CALENDARS, add_largest_calendar)
    on_many_connections(CALLEES, add_largest_callee)
    assert Client().ask("ADD extra UTC").startswith("ERR too_many ")


def redial_from_many_trunks():
    batches = on_many_connections(200, lambda trunk, _: [trunk.ask("CALL c0 100") for _ in range(25)])
    replies = [reply for batch in batches for reply in batch]
    assert replies.count(f"RING {DEVICES}") == RINGS
    assert sum(reply.startswith("BUSY cap ") for reply in replies) == len(replies) - RINGS

    logged = [line for line in open("log") if "routed" in line]
    assert len(logged) == len(replies)
    assert sum(f'rule="follow:r63" devices="{DEVICES}"' in line for line in logged) == RINGS


def send_the_longest_lines():
    longest = "CALL c1 100".ljust(16384, " ")
    assert Client().ask(longest) == f"RING {DEVICES}"
    assert Client().ask("CALL c1 100" + " x" * 8186) == f"RING {DEVICES}"
    assert Client().ask("CALL c1 " + "ü" * 8188) == f"RING {DEVICES}"
    assert Client().ask("CALL c1 100" + " ü" * 5456 + " c1") == "BUSY loop"
    assert Client().ask("CALL c1".ljust(16384, " ")) == f"RING {DEVICES}"
    assert Client().ask("CALL c1 100" + " x" * 7701 + f" {DEVICES}") == "BUSY loop"
    assert Client().ask("CALL c1 100" + " x" * 7750 + f" {DEVICES[97:]}") == f"RING {DEVICES[:96]}"
    assert Client().ask(" " * 16384 + "\r\n" * 1_000_000 + longest) == f"RING {DEVICES}"
    assert Client().ask("CALLER c1 " + "ü" * 8184 + " block").startswith("ERR bad_address ")
    assert Client().ask(longest + " ").startswith("ERR too_long ")


def divert_the_largest_callee():
    client = Client()
    last_device, voicemail = "x" * 95 + "d", "x" * 95 + "v"
    client.set(f"FOLLOW c2 r63 daily 00:00-24:00 {DEVICES[:-96]}{last_device}")
    assert client.ask(f"DIVERT c2 {last_device}").startswith("ERR own_device ")
    client.set(f"DIVERT c2 {voicemail}")
    assert client.ask("DND c2 r63 daily 00:00-24:00").startswith("ERR other_kind ")
    client.set("CAP c2 1 86400")
    assert client.ask("CALL c2 100").startswith("RING ")
    for _ in range(5000):
        assert client.ask("CALL c2 100").startswith(f"DIVERT {voicemail} cap ")


def long_caller(number):
    return f"{number}".rjust(96, "y")


def screen_the_largest_callee():
    client = Client()
    client.set("REDIAL c3 1 86400")
    for entry in range(ENTRIES):
        client.set(f"CALLER c3 {entry:y>94}-* block")
    assert client.ask("CALLER c3 extra block").startswith("ERR too_many ")

    blocked = f"{ENTRIES - 1:y>94}-"
    assert client.ask(f"CALL c3 {blocked}" + "ü" * 8000) == "BUSY blocked"
    assert client.ask(f"PREVIEW c3 2027-03-01T10:00 {blocked}" + "ü" * 8000).endswith(f"Z block:{blocked}*")

    # Every trunk tries its callers in step with another, and only one of the two gets through.
    def call_five(trunk, i):
        return [trunk.ask(f"CALL c3 {long_caller(i // 2 * 5 + n)}") for n in range(5)]

    replies = [reply for batch in on_many_connections(2 * RINGS // 5, call_five) for reply in batch]
    assert replies.count(f"RING {DEVICES}") == RINGS
    assert sum(reply.startswith("BUSY ") for reply in replies) == RINGS

    client.set(f"CAP c3 {RINGS} 1")
    for number in range(RINGS):
        assert client.ask(f"CALL c3 {long_caller(number)}").startswith("BUSY redial ")
    for lines in on_many_connections(200, lambda reader, _: reader.listing("SHOW c3")):
        assert len(lines) == 5 + RULES + ENTRIES


ROOMS = " ".join(reversed(DEVICES.split()))
LATEST = "8999-12-31T23:59:59.999999Z"


def move_the_largest_callee():
    client = Client()
    assert client.ask(f"HERE c4 {LATEST}" + " x" * 8174).startswith("ERR bad_devices ")
    client.set(f"HERE c4 {LATEST} {ROOMS}")
    assert client.ask("CALL c4 100") == f"RING {ROOMS}"

    # It's a holiday, and they're all breakthrough devices.
    assert client.ask("PREVIEW c4 2001-01-01T12:00") == f"OK 2001-01-01T11:00:00.000Z here {ROOMS}"


def check_that_nothing_was_lost():
    client = Client()
    assert len(client.listing("CALLEES")) == CALLEES
    assert len(client.listing("CALENDARS")) == CALENDARS
    assert len(client.listing(f"CALENDAR country-{CALENDARS - 1}")) == HOLIDAYS
    assert len(client.listing(f"SHOW c{CALLEES - 1}")) == 4 + RULES
    assert client.ask("PREVIEW c1 2001-01-01T12:00") == f"OK 2001-01-01T11:00:00.000Z holiday {DEVICES}"
    assert client.ask("CALL c0 100").startswith("BUSY cap ")
    assert len(client.listing("SHOW c3")) == 5 + RULES + ENTRIES
    assert client.ask(f"CALL c3 {long_caller(0)}").startswith("BUSY redial ")
    assert client.listing("SHOW c4")[4 + RULES:] == [f"HERE c4 {LATEST} {ROOMS}"]


def check_that_nothing_is_exposed():
    for path in [Path("data"), *Path("data").rglob("*")]:
        assert path.stat().st_mode & 0o077 == 0, f"other users can get at {path}"
    assert not any(token in Path("log").read_text() for token in TOKENS.values())


def check_that_the_port_cannot_be_shared():
    second = launch(data="other-data")
    try:
        assert second.wait(60) == 1
    finally:
        second.kill()


def allow_few_files():
    """Leaves the server room for 448 connections."""
    resource.setrlimit(resource.RLIMIT_NOFILE, (1024, 1024))


def expect_full(user):
    client = Client(user=None)
    reply = client.ask(f"AUTH {TOKENS[user]}")
    assert reply.startswith("ERR full "), reply
    assert client.replies.read() == "", "the connection wasn't closed"


def take_every_connection():
    phones = [Client("ann") for _ in range(224)]
    expect_full("ann")
    trunks = [Client("trunk")]
    assert trunks[0].ask("CALL c1 100") == f"RING {DEVICES}"

    assert phones[0].ask("HELLO").startswith("ERR unknown ")
    assert phones[0].replies.read() == ""
    phones[0] = Client("ann")
    expect_full("ann")

    # Two tokens can fill the server between them, and it still answers those who are in.
    trunks += [Client("trunk") for _ in range(223)]
    expect_full("admin")
    assert trunks[0].ask("CALL c1 100") == f"RING {DEVICES}"


def timed(step):
    began = time.monotonic()
    result = step()
    print(f"{step.__name__}: {time.monotonic() - began:.1f} s")
    return result


server = start_server()
try:
    timed(fill_the_office)
    timed(redial_from_many_trunks)
    timed(send_the_longest_lines)
    timed(divert_the_largest_callee)
    timed(screen_the_largest_callee)
    timed(move_the_largest_callee)

    server.kill()
    server.wait()
    server = timed(start_server)
    timed(check_that_nothing_was_lost)

    server.terminate()
    assert server.wait(60) == 0, "the server didn't stop cleanly"
    check_that_nothing_is_exposed()

    server = start_server(preexec_fn=allow_few_files)
    check_that_the_port_cannot_be_shared()
    take_every_connection()
finally:
    server.kill()
