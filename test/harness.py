"""Starts the built server and talks to it, for the scripts in test/ and slow/.

The test runner starts each script in an empty folder, and sets PROGRAM and PORT. It doesn't run this
file, which has no #! line.
"""
import os
import resource
import socket
import subprocess
from contextlib import contextmanager

PORT = int(os.environ["PORT"])
TOKENS = {user: os.urandom(16).hex() for user in ["admin", "trunk", "ann", "bo"]}
LOG = "log"
ROOM = 448  # for connections, under allow_few_files


def allow_few_files():
    """Pass this as preexec_fn, to leave the server room for only ROOM connections."""
    resource.setrlimit(resource.RLIMIT_NOFILE, (1024, 1024))


@contextmanager
def launched_server(data="data", stderr=None, **options):
    """Kills the server at the end, if it's still running. It logs to LOG, unless stderr is given."""
    server = subprocess.Popen(
        [os.environ["PROGRAM"], "--listen", f"127.0.0.1:{PORT}", "--data", data],
        env={**os.environ, "TOKENS": ",".join(f"{user}:{token}" for user, token in TOKENS.items())},
        stdout=subprocess.PIPE,
        stderr=stderr or open(LOG, "a"),
        bufsize=0,  # so that select() sees all that a pipe has left to read
        umask=0o022,  # so that it's the server that keeps its files private
        **options,
    )
    try:
        yield server
    finally:
        server.kill()
        server.wait()


@contextmanager
def running_server(**options):
    """The same, but it waits until the server is listening."""
    with launched_server(**options) as server:
        assert server.stdout.readline().startswith(b"listening on "), last_words(server)
        yield server


def last_words(server):
    server.kill()
    if server.stderr:
        return server.stderr.readall().decode()[-2000:]
    return open(LOG).read()[-2000:] if os.path.exists(LOG) else "the server didn't start"


def expect_clean_exit(server):
    assert server.wait(60) == 0, "the server didn't stop cleanly"


def stop_cleanly(server):
    server.terminate()
    expect_clean_exit(server)


def connect(source=None, timeout=60):
    return socket.create_connection(("127.0.0.1", PORT), timeout, (source, 0) if source else None)


class Client:
    """A connection that has signed in as this user, unless that's None."""

    def __init__(self, user="admin", timeout=60):
        self.socket = connect(timeout=timeout)
        self.replies = self.socket.makefile("r")
        if user:
            self.set(f"AUTH {TOKENS[user]}")

    def ask(self, request):
        self.socket.sendall(f"{request}\n".encode())
        return self.replies.readline().rstrip("\n")

    def set(self, *requests):
        for request in requests:
            reply = self.ask(request)
            assert reply == "OK", (request[:80], reply)

    def listing(self, request):
        count = int(self.ask(request).removeprefix("OK "))
        return [self.replies.readline().rstrip("\n") for _ in range(count)]

    def close(self):
        self.replies.close()
        self.socket.close()
