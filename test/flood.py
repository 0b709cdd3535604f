#!/usr/bin/env python3
"""Floods the built server with connections that it refuses, and that won't go. Phones have to get in."""
import resource
import tempfile
import threading
import time
from concurrent.futures import ThreadPoolExecutor
from contextlib import contextmanager

from harness import ROOM, TOKENS, Client, allow_few_files, connect, running_server

# Each way to have a connection that isn't signed in. The stranger goes on sending after it.
OPENINGS = {
    "a wrong token": "AUTH wrong\n",
    "an unknown command": f"AUTH {TOKENS['bo']}\nFOO\n",
    "a long first line": "x" * 600,
    "a long line": f"AUTH {TOKENS['bo']}\n" + "x" * 17_000,
    "HTTP": "GET / HTTP/1.1\r\n",
    "a first line that never ends": "AUTH ",
}


def is_taken(connection, text):
    try:
        connection.send(text.encode())
    except BlockingIOError:
        pass
    except OSError:
        connection.close()
        return False
    return True


def keep_sending(connections, stop, opening="", per_tick=0):
    """Sends a byte on each connection every 50 ms, and opens that many more, until it's stopped."""
    next_tick = time.monotonic()
    while not stop.wait(next_tick - time.monotonic()):
        next_tick += 0.05
        connections = [connection for connection in connections if is_taken(connection, "x")]
        connections += open_many(per_tick, "127.0.0.2", opening)
    for connection in connections:
        connection.close()


def open_many(count, address, opening):
    connections = []
    for _ in range(count):
        connection = connect(address)
        connection.setblocking(False)
        if is_taken(connection, opening):
            connections.append(connection)
    return connections


@contextmanager
def stranger(connections, **flood):
    stop = threading.Event()
    with ThreadPoolExecutor(1) as pool:
        sending = pool.submit(keep_sending, connections, stop, **flood)
        try:
            yield
        finally:
            stop.set()
        sending.result()


def sign_in(user, count, pause=0):
    phones = []
    for number in range(1, count + 1):
        phones.append(Client(user=None))
        reply = phones[-1].ask(f"AUTH {TOKENS[user]}")
        assert reply == "OK", f"sign-in {number} of {count} got {reply}"
        time.sleep(pause)
    return phones


def expect_still_in(phones):
    assert all(phone.ask("CALENDARS") == "OK 0" for phone in phones)


def expect_refusal(opening, word, pause=0):
    """An ordinary client may send its next requests before it reads the reply to its first."""
    client = Client(user=None)
    client.socket.sendall(opening.encode())
    for _ in range(3):
        time.sleep(pause)
        client.socket.sendall(b"CALL ann 1\n" * 1000)
    reply = client.replies.read().removeprefix("OK\n")
    assert reply.startswith(f"ERR {word} ") and reply.count("\n") == 1, reply


def flood_steadily(opening):
    with stranger([], opening=opening, per_tick=10):
        time.sleep(3)
        phones = sign_in("ann", 40, pause=0.1)
        expect_refusal("AUTH wrong\n", "bad_token")
        time.sleep(1)
    expect_still_in(phones)


def fill_the_room_at_once(opening):
    """The stranger is at the phones' own address, and ann still has to get her half of the room."""
    with stranger(open_many(ROOM, "127.0.0.1", opening)):
        time.sleep(0.5)
        phones = sign_in("ann", ROOM // 2)
        expect_refusal(f"AUTH {TOKENS['ann']}\n", "full")
    expect_still_in(phones)


def hold_half_and_ask_for_more():
    phones = sign_in("bo", ROOM // 2)
    flood_steadily(f"AUTH {TOKENS['bo']}\n")
    expect_still_in(phones)


def fill_what_is_left():
    phones = sign_in("bo", ROOM // 2)
    free = ROOM - len(phones) - 1  # The trunk has one.
    with stranger(open_many(free, "127.0.0.1", "AUTH wrong\n")):
        time.sleep(0.5)
        phones += sign_in("ann", free - free // 4)
    expect_still_in(phones)


def refuse_slow_clients():
    expect_refusal("AUTH wrong\n", "bad_token", pause=0.5)
    expect_refusal(OPENINGS["a long line"], "too_long", pause=0.5)


def on_new_server(name, check, *arguments):
    print(f"{check.__name__}: {name}", flush=True)
    with running_server(data=tempfile.mkdtemp(dir="."), preexec_fn=allow_few_files):
        trunk = Client()
        trunk.set("ADD ann UTC", "FOLLOW ann day daily 00:00-24:00 desk mobile")
        check(*arguments)
        assert trunk.ask("CALL ann 1") == "RING desk mobile"


most_files = resource.getrlimit(resource.RLIMIT_NOFILE)[1]
resource.setrlimit(resource.RLIMIT_NOFILE, (most_files, most_files))
for name, opening in OPENINGS.items():
    on_new_server(name, fill_the_room_at_once, opening)
for name in ["a wrong token", "an unknown command"]:
    on_new_server(name, flood_steadily, OPENINGS[name])
on_new_server("a token that's over its share", hold_half_and_ask_for_more)
on_new_server("a half-full server", fill_what_is_left)
on_new_server("a quiet server", refuse_slow_clients)
