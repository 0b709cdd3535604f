#!/usr/bin/env python3
"""Runs the built server on real sockets: many trunks at once, the largest state, and a kill.

The test runner starts this in an empty folder, and sets PROGRAM and PORT.
"""
import datetime
import os
import resource
import socket
import subprocess
import time
from concurrent.futures import ThreadPoolExecutor
from pathlib import Path

PORT = int(os.environ["PORT"])
TOKEN = os.urandom(16).hex()
CALLEES, RULES, CALENDARS, HOLIDAYS, RINGS = 1000, 64, 300, 1000, 1000
DEVICES = " ".join(f"{i}".ljust(96, "x") for i in range(10))


def launch(data="data", **options):
    return subprocess.Popen(
        [os.environ["PROGRAM"], "--listen", f"127.0.0.1:{PORT}", "--data", data],
        env={**os.environ, "TOKENS": f"admin:{TOKEN}"},
        stdout=subprocess.PIPE,
        stderr=open("log", "a"),
        umask=0o022,  # so that it's the server that keeps its files private
        **options,
    )


def start_server(**options):
    server = launch(**options)
    assert server.stdout.readline().startswith(b"listening on "), open("log").read()[-2000:]
    return server


class Client:
    def __init__(self, signs_in=True):
        self.socket = socket.create_connection(("127.0.0.1", PORT), timeout=60)
        self.replies = self.socket.makefile("r")
        if signs_in:
            self.set(f"AUTH {TOKEN}")

    def ask(self, request):
        self.socket.sendall(f"{request}\n".encode())
        return self.replies.readline().rstrip("\n")

    def set(self, request):
        reply = self.ask(request)
        assert reply == "OK", (request[:80], reply)

    def listing(self, request):
        count = int(self.ask(request).removeprefix("OK "))
        return [self.replies.readline().rstrip("\n") for _ in range(count)]


def on_many_connections(count, work):
    with ThreadPoolExecutor(200) as pool:
        return list(pool.map(lambda i: work(Client(), i), range(count)))


def add_largest_calendar(client, i):
    days = (datetime.date(2000, 1, 1) + datetime.timedelta(n) for n in range(HOLIDAYS))
    client.set(f"HOLIDAYS country-{i} {' '.join(map(str, days))}")


def add_largest_callee(client, i):
    client.set(f"ADD c{i} Europe/Berlin")
    client.set(f"OBSERVE c{i} country-{i % CALENDARS}")
    client.set(f"CAP c{i} {RINGS} 86400")
    client.set(f"BREAKTHROUGH c{i} {DEVICES}")
    for rule in range(RULES):
        client.set(f"FOLLOW c{i} r{rule} daily 00:00-24:00 {DEVICES}")


def fill_the_office():
    on_many_connections(CALENDARS, add_largest_calendar)
    on_many_connections(CALLEES, add_largest_callee)
    assert Client().ask("ADD extra UTC").startswith("ERR too_many ")


def redial_from_many_trunks():
    batches = on_many_connections(200, lambda trunk, _: [trunk.ask("CALL c0 100") for _ in range(25)])
    replies = [reply for batch in batches for reply in batch]
    assert replies.count(f"RING {DEVICES}") == RINGS
    assert sum(reply.startswith("BUSY cap ") for reply in replies) == len(replies) - RINGS

    logged = [line for line in open("log") if "routed" in line]
    assert len(logged) == len(replies)
    assert sum(f'rule="follow:r63" devices="{DEVICES}"' in line for line in logged) == RINGS


def send_the_longest_lines():
    longest = "CALL c1 100".ljust(16384, " ")
    assert Client().ask(longest) == f"RING {DEVICES}"
    assert Client().ask("CALL c1 100" + " x" * 8186) == f"RING {DEVICES}"
    assert Client().ask(longest + " ").startswith("ERR too_long ")


def check_that_nothing_was_lost():
    client = Client()
    assert len(client.listing("CALLEES")) == CALLEES
    assert len(client.listing("CALENDARS")) == CALENDARS
    assert len(client.listing(f"CALENDAR country-{CALENDARS - 1}")) == HOLIDAYS
    assert len(client.listing(f"SHOW c{CALLEES - 1}")) == 4 + RULES
    assert client.ask("PREVIEW c1 2001-01-01T12:00") == f"OK 2001-01-01T11:00:00.000Z holiday {DEVICES}"
    assert client.ask("CALL c0 100").startswith("BUSY cap ")


def check_that_nothing_is_exposed():
    for path in [Path("data"), *Path("data").rglob("*")]:
        assert path.stat().st_mode & 0o077 == 0, f"other users can get at {path}"
    assert TOKEN not in Path("log").read_text()


def check_that_the_port_cannot_be_shared():
    second = launch(data="other-data")
    try:
        assert second.wait(60) == 1
    finally:
        second.kill()


def allow_few_files():
    resource.setrlimit(resource.RLIMIT_NOFILE, (256, 256))


def take_every_connection():
    clients = []
    for _ in range(256):
        clients.append(Client(signs_in=False))
        reply = clients[-1].ask(f"AUTH {TOKEN}")
        if reply != "OK":
            break
    assert reply.startswith("ERR full "), reply
    assert clients[0].ask("CALL c1 100") == f"RING {DEVICES}"


def timed(step):
    began = time.monotonic()
    result = step()
    print(f"{step.__name__}: {time.monotonic() - began:.1f} s")
    return result


server = start_server()
try:
    timed(fill_the_office)
    timed(redial_from_many_trunks)
    timed(send_the_longest_lines)

    server.kill()
    server.wait()
    server = timed(start_server)
    timed(check_that_nothing_was_lost)

    server.terminate()
    assert server.wait(60) == 0, "the server didn't stop cleanly"
    check_that_nothing_is_exposed()

    server = start_server(preexec_fn=allow_few_files)
    check_that_the_port_cannot_be_shared()
    take_every_connection()
finally:
    server.kill()
