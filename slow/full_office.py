#!/usr/bin/env python3
"""Gives all 1,000 callees every setting and ring that they can hold, and restarts twice.

It takes about two minutes, so the gate doesn't run it:

    stet build && PROGRAM=tmp/main PORT=5070 python3 slow/full_office.py
"""
import subprocess
import sys
import tempfile
from concurrent.futures import ThreadPoolExecutor
from contextlib import closing
from pathlib import Path

sys.path.insert(0, str(Path(__file__).resolve().parent.parent / "test"))
from harness import Client, running_server, stop_cleanly

CALLEES, RULES, ENTRIES, RINGS = 1000, 64, 200, 1000
DEVICES = " ".join(f"{i}".ljust(96, "x") for i in range(10))
ROOMS = DEVICES.replace("x", "z")


def ask_all(requests):
    with closing(Client(timeout=120)) as client:
        return [client.ask(request) for request in requests]


def fill_callee(i):
    settings = [f"ADD c{i} Europe/Berlin", f"CAP c{i} {RINGS} 1", f"REDIAL c{i} 1 86400"]
    settings += [f"FOLLOW c{i} r{rule} daily 00:00-24:00 {DEVICES}" for rule in range(RULES)]
    settings += [f"CALLER c{i} {entry:x>95}* block" for entry in range(ENTRIES)]
    settings.append(f"HERE c{i} 8999-01-01T00:00 {ROOMS}")
    assert set(ask_all(settings)) == {"OK"}
    assert set(ask_all(f"CALL c{i} {caller:y>96}" for caller in range(RINGS))) == {f"RING {ROOMS}"}


def check_that_nothing_was_lost():
    for reply in ask_all(f"CALL c{i} {0:y>96}" for i in range(CALLEES)):
        assert reply.startswith("BUSY redial "), reply
    assert set(ask_all(f"CALL c{i} {ENTRIES - 1:x>95}" for i in range(CALLEES))) == {"BUSY blocked"}
    for when, route in [("8998-12-31T23:59", f"here {ROOMS}"), ("8999-01-01T00:00", f"follow:r63 {DEVICES}")]:
        for reply in ask_all(f"PREVIEW c{i} {when}" for i in range(CALLEES)):
            assert reply.endswith(f"Z {route}"), reply


with tempfile.TemporaryDirectory() as folder:
    options = {"data": f"{folder}/data", "stderr": subprocess.DEVNULL}  # The log would take 2 GB.
    with running_server(**options) as server, ThreadPoolExecutor(100) as pool:
        list(pool.map(fill_callee, range(CALLEES)))
        server.kill()

    with running_server(**options) as server:
        check_that_nothing_was_lost()
        stop_cleanly(server)

    with running_server(**options):
        check_that_nothing_was_lost()
