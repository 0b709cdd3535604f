#!/usr/bin/env python3
"""Floods the built server with connections that it refuses, and that won't go. Phones have to get in.

The test runner starts this in an empty folder, and sets PROGRAM and PORT.
"""
import os
import resource
import socket
import subprocess
import threading
import time

PORT = int(os.environ["PORT"])
TOKENS = {user: os.urandom(16).hex() for user in ["admin", "ann", "bo"]}
PER_SECOND, SECONDS = 200, 8

# What the flood sends on each connection, before a byte every 50 ms.
OPENINGS = {
    "a wrong token": "AUTH wrong\n",
    "an unknown command": f"AUTH {TOKENS['bo']}\nFOO\n",
}


def allow_few_files():
    """Leaves the server room for 448 connections."""
    resource.setrlimit(resource.RLIMIT_NOFILE, (1024, 1024))


def connect(address):
    return socket.create_connection(("127.0.0.1", PORT), timeout=60, source_address=(address, 0))


class Client:
    def __init__(self):
        self.socket = connect("127.0.0.1")
        self.replies = self.socket.makefile("r")

    def ask(self, request):
        self.socket.sendall(f"{request}\n".encode())
        return self.replies.readline().rstrip("\n")


def is_taken(connection, text):
    try:
        connection.send(text.encode())
    except BlockingIOError:
        pass
    except OSError:
        connection.close()
        return False
    return True


def flood(opening):
    connections = []
    began = time.monotonic()
    for tick in range(SECONDS * 20):
        time.sleep(max(began + tick / 20 - time.monotonic(), 0))
        connections = [connection for connection in connections if is_taken(connection, "x")]
        for _ in range(PER_SECOND // 20):
            connection = connect("127.0.0.2")
            connection.setblocking(False)
            if is_taken(connection, opening):
                connections.append(connection)
    for connection in connections:
        connection.close()


def sign_in_during(opening):
    trunk = Client()
    for request in [f"AUTH {TOKENS['admin']}", "ADD ann UTC", "FOLLOW ann day daily 00:00-24:00 desk mobile"]:
        assert trunk.ask(request) == "OK", request

    stranger = threading.Thread(target=flood, args=[opening], daemon=True)
    stranger.start()
    time.sleep(3)
    phones, replies = [], []
    for _ in range(40):
        phones.append(Client())
        replies.append(phones[-1].ask(f"AUTH {TOKENS['ann']}"))
        time.sleep(0.1)
    assert replies == ["OK"] * 40, f"only {replies.count('OK')} of 40 got in: {set(replies)}"
    assert trunk.ask("CALL ann 1") == "RING desk mobile"
    stranger.join()


most_files = resource.getrlimit(resource.RLIMIT_NOFILE)[1]
resource.setrlimit(resource.RLIMIT_NOFILE, (most_files, most_files))
for name, opening in OPENINGS.items():
    print(name)
    server = subprocess.Popen(
        [os.environ["PROGRAM"], "--listen", f"127.0.0.1:{PORT}", "--data", name],
        env={**os.environ, "TOKENS": ",".join(f"{user}:{token}" for user, token in TOKENS.items())},
        stdout=subprocess.PIPE,
        stderr=open("log", "a"),
        preexec_fn=allow_few_files,
    )
    try:
        assert server.stdout.readline().startswith(b"listening on "), open("log").read()[-2000:]
        sign_in_during(opening)
    finally:
        server.kill()
        server.wait()
