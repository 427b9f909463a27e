"""Starts the built server and talks to it, for the scripts in this folder."""
import contextlib
import os
import socket
import struct
import subprocess
import time

PORT = int(os.environ["PORT"])
DESKS = 20
HOUR = 3_600_000
FULL = [["error", "full"]]


class Client:
    def __init__(self, receive_buffer=None):
        self.socket = socket.socket()
        if receive_buffer:
            self.socket.setsockopt(socket.SOL_SOCKET, socket.SO_RCVBUF, receive_buffer)
        self.socket.settimeout(120)
        self.socket.connect(("127.0.0.1", PORT))
        self.input = self.socket.makefile("r")
        self.pairs = []  # Those that `watch` has added.

    def send(self, line):
        self.socket.sendall(f"{line}\n".encode())

    def read(self):
        """Returns the next message, as a list of lines that are split into words."""
        lines = [self.input.readline().split()]
        if lines[0][0] in ("batch", "held", "moved", "quotes", "why"):
            while lines[-1][0] != "end":
                lines.append(self.input.readline().split())
        return lines

    def ask(self, line):
        self.send(line)
        return self.read()

    def move(self, lines, opening="move"):
        """Sends a move, and returns its reply."""
        return self.ask("\n".join([opening, *lines, "end"]))

    def watch(self, pairs):
        """Adds pairs, and returns the lines of the batch that follows."""
        assert self.ask("watch " + " ".join(pairs)) == [["ok"]]
        self.pairs += pairs
        return self.read()[1:-1]

    def start_screen(self, pairs, *settings):
        """Sends settings such as "pace 10", watches the pairs, and reads their first prices."""
        for line in settings:
            assert self.ask(line) == [["ok"]]
        for start in range(0, len(pairs), 500):
            one_line = pairs[start : start + 500]
            assert len(self.watch(one_line)) == len(one_line)

    def leave(self):
        """Closes the connection, once the server has closed its side."""
        self.socket.shutdown(socket.SHUT_WR)
        self.input.read()
        self.close()

    def abort(self):
        """Resets the connection, so that the server drops any requests that it has yet to read."""
        self.socket.setsockopt(socket.SOL_SOCKET, socket.SO_LINGER, struct.pack("ii", 1, 0))
        self.socket.shutdown(socket.SHUT_RDWR)
        self.close()

    def close(self):
        self.input.close()
        self.socket.close()


class Desk(Client):
    """A client that has signed in."""

    def __init__(self, name, token, receive_buffer=None):
        super().__init__(receive_buffer)
        self.name, self.token = name, token
        assert (reply := self.ask(f"desk {token}")) == [["ok", name]], reply

    def another_connection(self, receive_buffer=None):
        return Desk(self.name, self.token, receive_buffer)


def arrive(request):
    """Returns a new client that has sent this request, or None if it's told that we're full."""
    client = Client()
    if client.ask(request) != FULL:
        return client
    assert client.input.read() == ""
    client.close()


def fill(request):
    """Connects clients that send this request until one is refused, and returns the others."""
    return list(iter(lambda: arrive(request), None))


@contextlib.contextmanager
def empty_server(title, names, open_files=None):
    """Starts the server for desks with these names, and yields their tokens."""
    started = time.monotonic()
    tokens = {name: os.urandom(16).hex() for name in names}
    setting = ",".join(f"{name}:{token}" for name, token in tokens.items())
    limit = ["sh", "-c", f'ulimit -n {open_files} && exec "$@"', "sh"] if open_files else []
    process = subprocess.Popen(
        [*limit, os.environ["PROGRAM"], "--listen", f"127.0.0.1:{PORT}"],
        env={**os.environ, "DESK_TOKENS": setting},
        stdout=subprocess.PIPE,
    )
    try:
        assert process.stdout.readline().startswith(b"listening")
        yield tokens
        process.terminate()
        assert process.wait(10) == 0
    finally:
        process.kill()
    print(f"{title}: {time.monotonic() - started:.1f} s")


@contextlib.contextmanager
def server(title):
    """Starts the server, and yields its desks, signed in."""
    with empty_server(title, [f"desk{n}" for n in range(DESKS)]) as tokens:
        yield [Desk(name, token) for name, token in tokens.items()]


def pair(base, counter):
    def code(n):
        return "A" + chr(65 + n // 26) + chr(65 + n % 26)

    return f"{code(base)}/{code(counter)}"
