#!/usr/bin/env python3
"""Takes the built server to its limits: the largest office, the longest lines, many trunks at once
and a full room. It also checks that a kill loses nothing, and that the saved files are private.
"""
import datetime
import time
from concurrent.futures import ThreadPoolExecutor
from pathlib import Path

from harness import LOG, ROOM, TOKENS, Client, allow_few_files, launched_server, running_server, stop_cleanly

CALLEES, RULES, CALENDARS, HOLIDAYS, RINGS = 1000, 64, 300, 1000, 1000
ENTRIES = 200
DEVICES = " ".join(f"{i}".ljust(96, "x") for i in range(10))


def on_many_connections(count, work):
    with ThreadPoolExecutor(200) as pool:
        return list(pool.map(lambda i: work(Client(), i), range(count)))


def add_largest_calendar(client, i):
    days = (datetime.date(2000, 1, 1) + datetime.timedelta(n) for n in range(HOLIDAYS))
    client.set(f"HOLIDAYS country-{i} {' '.join(map(str, days))}")


def add_largest_callee(client, i):
    client.set(f"ADD c{i} Europe/Berlin")
    client.set(f"OBSERVE c{i} country-{i % CALENDARS}")
    client.set(f"CAP c{i} {RINGS} 86400")
    client.set(f"BREAKTHROUGH c{i} {DEVICES}")
    for rule in range(RULES):
        client.set(f"FOLLOW c{i} r{rule} daily 00:00-24:00 {DEVICES}")


def fill_the_office():
    on_many_connections(CALENDARS, add_largest_calendar)
    on_many_connections(CALLEES, add_largest_callee)
    assert Client().ask("ADD extra UTC").startswith("ERR too_many ")


def redial_from_many_trunks():
    batches = on_many_connections(200, lambda trunk, _: [trunk.ask("CALL c0 100") for _ in range(25)])
    replies = [reply for batch in batches for reply in batch]
    assert replies.count(f"RING {DEVICES}") == RINGS
    assert sum(reply.startswith("BUSY cap ") for reply in replies) == len(replies) - RINGS

    logged = [line for line in open(LOG) if "routed" in line]
    assert len(logged) == len(replies)
    assert sum(f'rule="follow:r63" devices="{DEVICES}"' in line for line in logged) == RINGS


def send_the_longest_lines():
    longest = "CALL c1 100".ljust(16384, " ")
    assert Client().ask(longest) == f"RING {DEVICES}"
    assert Client().ask("CALL c1 100" + " x" * 8186) == f"RING {DEVICES}"
    assert Client().ask("CALL c1 " + "ü" * 8188) == f"RING {DEVICES}"
    assert Client().ask("CALL c1 100" + " ü" * 5456 + " c1") == "BUSY loop"
    assert Client().ask("CALL c1".ljust(16384, " ")) == f"RING {DEVICES}"
    assert Client().ask("CALL c1 100" + " x" * 7701 + f" {DEVICES}") == "BUSY loop"
    assert Client().ask("CALL c1 100" + " x" * 7750 + f" {DEVICES[97:]}") == f"RING {DEVICES[:96]}"
    assert Client().ask(" " * 16384 + "\r\n" * 1_000_000 + longest) == f"RING {DEVICES}"
    assert Client().ask("CALLER c1 " + "ü" * 8184 + " block").startswith("ERR bad_address ")
    assert Client().ask(longest + " ").startswith("ERR too_long ")


def divert_the_largest_callee():
    client = Client()
    last_device, voicemail = "x" * 95 + "d", "x" * 95 + "v"
    client.set(f"FOLLOW c2 r63 daily 00:00-24:00 {DEVICES[:-96]}{last_device}")
    assert client.ask(f"DIVERT c2 {last_device}").startswith("ERR own_device ")
    client.set(f"DIVERT c2 {voicemail}")
    assert client.ask("DND c2 r63 daily 00:00-24:00").startswith("ERR other_kind ")
    client.set("CAP c2 1 86400")
    assert client.ask("CALL c2 100").startswith("RING ")
    for _ in range(5000):
        assert client.ask("CALL c2 100").startswith(f"DIVERT {voicemail} cap ")


def long_caller(number):
    return f"{number}".rjust(96, "y")


def screen_the_largest_callee():
    client = Client()
    client.set("REDIAL c3 1 86400")
    for entry in range(ENTRIES):
        client.set(f"CALLER c3 {entry:y>94}-* block")
    assert client.ask("CALLER c3 extra block").startswith("ERR too_many ")

    blocked = f"{ENTRIES - 1:y>94}-"
    assert client.ask(f"CALL c3 {blocked}" + "ü" * 8000) == "BUSY blocked"
    assert client.ask(f"PREVIEW c3 2027-03-01T10:00 {blocked}" + "ü" * 8000).endswith(f"Z block:{blocked}*")

    # Every trunk tries its callers in step with another, and only one of the two gets through.
    def call_five(trunk, i):
        return [trunk.ask(f"CALL c3 {long_caller(i // 2 * 5 + n)}") for n in range(5)]

    replies = [reply for batch in on_many_connections(2 * RINGS // 5, call_five) for reply in batch]
    assert replies.count(f"RING {DEVICES}") == RINGS
    assert sum(reply.startswith("BUSY ") for reply in replies) == RINGS

    client.set(f"CAP c3 {RINGS} 1")
    for number in range(RINGS):
        assert client.ask(f"CALL c3 {long_caller(number)}").startswith("BUSY redial ")
    for lines in on_many_connections(200, lambda reader, _: reader.listing("SHOW c3")):
        assert len(lines) == 5 + RULES + ENTRIES


ROOMS = " ".join(reversed(DEVICES.split()))
LATEST = "8999-12-31T23:59:59.999999Z"


def move_the_largest_callee():
    client = Client()
    assert client.ask(f"HERE c4 {LATEST}" + " x" * 8174).startswith("ERR bad_devices ")
    client.set(f"HERE c4 {LATEST} {ROOMS}")
    assert client.ask("CALL c4 100") == f"RING {ROOMS}"

    # It's a holiday, and they're all breakthrough devices.
    assert client.ask("PREVIEW c4 2001-01-01T12:00") == f"OK 2001-01-01T11:00:00.000Z here {ROOMS}"


def check_that_nothing_was_lost():
    client = Client()
    assert len(client.listing("CALLEES")) == CALLEES
    assert len(client.listing("CALENDARS")) == CALENDARS
    assert len(client.listing(f"CALENDAR country-{CALENDARS - 1}")) == HOLIDAYS
    assert len(client.listing(f"SHOW c{CALLEES - 1}")) == 4 + RULES
    assert client.ask("PREVIEW c1 2001-01-01T12:00") == f"OK 2001-01-01T11:00:00.000Z holiday {DEVICES}"
    assert client.ask("CALL c0 100").startswith("BUSY cap ")
    assert len(client.listing("SHOW c3")) == 5 + RULES + ENTRIES
    assert client.ask(f"CALL c3 {long_caller(0)}").startswith("BUSY redial ")
    assert client.listing("SHOW c4")[4 + RULES:] == [f"HERE c4 {LATEST} {ROOMS}"]


def check_that_nothing_is_exposed():
    for path in [Path("data"), *Path("data").rglob("*")]:
        assert path.stat().st_mode & 0o077 == 0, f"other users can get at {path}"
    assert not any(token in Path(LOG).read_text() for token in TOKENS.values())


def check_that_the_port_cannot_be_shared():
    with launched_server(data="other-data") as second:
        assert second.wait(60) == 1


def expect_full(user):
    client = Client(user=None)
    reply = client.ask(f"AUTH {TOKENS[user]}")
    assert reply.startswith("ERR full "), reply
    assert client.replies.read() == "", "the connection wasn't closed"


def take_every_connection():
    phones = [Client("ann") for _ in range(ROOM // 2)]
    expect_full("ann")
    trunks = [Client("trunk")]
    assert trunks[0].ask("CALL c1 100") == f"RING {DEVICES}"

    assert phones[0].ask("HELLO").startswith("ERR unknown ")
    assert phones[0].replies.read() == ""
    phones[0] = Client("ann")
    expect_full("ann")

    # Two tokens can fill the server between them, and it still answers those who are in.
    trunks += [Client("trunk") for _ in range(ROOM // 2 - 1)]
    expect_full("admin")
    assert trunks[0].ask("CALL c1 100") == f"RING {DEVICES}"


def timed(step):
    began = time.monotonic()
    step()
    print(f"{step.__name__}: {time.monotonic() - began:.1f} s")


with running_server() as server:
    timed(fill_the_office)
    timed(redial_from_many_trunks)
    timed(send_the_longest_lines)
    timed(divert_the_largest_callee)
    timed(screen_the_largest_callee)
    timed(move_the_largest_callee)
    server.kill()

killed = time.monotonic()
with running_server() as server:
    print(f"the start after a kill: {time.monotonic() - killed:.1f} s")
    timed(check_that_nothing_was_lost)
    stop_cleanly(server)
    check_that_nothing_is_exposed()

with running_server(preexec_fn=allow_few_files):
    check_that_the_port_cannot_be_shared()
    take_every_connection()
