"""Starts the built server and talks to it, for the scripts in this folder."""
import contextlib
import os
import socket
import subprocess
import time

PORT = int(os.environ["PORT"])
DESKS = 20


class Client:
    def __init__(self, receive_buffer=None):
        self.socket = socket.socket()
        if receive_buffer:
            self.socket.setsockopt(socket.SOL_SOCKET, socket.SO_RCVBUF, receive_buffer)
        self.socket.settimeout(120)
        self.socket.connect(("127.0.0.1", PORT))
        self.input = self.socket.makefile("r")

    def send(self, line):
        self.socket.sendall(f"{line}\n".encode())

    def read(self):
        """Returns the next message, as a list of lines that are split into words."""
        lines = [self.input.readline().split()]
        if lines[0][0] in ("batch", "held", "moved", "quotes", "why"):
            while lines[-1][0] != "end":
                lines.append(self.input.readline().split())
        return lines

    def ask(self, line):
        self.send(line)
        return self.read()

    def move(self, lines, opening="move"):
        """Sends a move, and returns its reply."""
        return self.ask("\n".join([opening, *lines, "end"]))

    def watch(self, pairs):
        """Adds pairs, and returns the lines of the batch that follows."""
        assert self.ask("watch " + " ".join(pairs)) == [["ok"]]
        return self.read()[1:-1]

    def leave(self):
        """Closes the connection, once the server has closed its side."""
        self.socket.shutdown(socket.SHUT_WR)
        self.input.read()
        self.input.close()
        self.socket.close()


@contextlib.contextmanager
def empty_server(title, names, open_files=None):
    """Starts the server for desks with these names, and yields their tokens."""
    started = time.monotonic()
    tokens = {name: os.urandom(16).hex() for name in names}
    setting = ",".join(f"{name}:{token}" for name, token in tokens.items())
    limit = ["sh", "-c", f'ulimit -n {open_files} && exec "$@"', "sh"] if open_files else []
    process = subprocess.Popen(
        [*limit, os.environ["PROGRAM"], "--listen", f"127.0.0.1:{PORT}"],
        env={**os.environ, "DESK_TOKENS": setting},
        stdout=subprocess.PIPE,
    )
    try:
        assert process.stdout.readline().startswith(b"listening")
        yield tokens
        process.terminate()
        assert process.wait(10) == 0
    finally:
        process.kill()
    print(f"{title}: {time.monotonic() - started:.1f} s")


@contextlib.contextmanager
def server(title):
    """Starts the server, and yields its desks, signed in."""
    with empty_server(title, [f"desk{n}" for n in range(DESKS)]) as tokens:
        desks = [Client() for _ in tokens]
        for desk, (name, token) in zip(desks, tokens.items()):
            assert desk.ask(f"desk {token}") == [["ok", name]]
            desk.token = token
        yield desks


def pair(base, counter):
    def code(n):
        return "A" + chr(65 + n // 26) + chr(65 + n % 26)

    return f"{code(base)}/{code(counter)}"
