"""Starts the built server and talks to it, for the scripts in this folder."""
import contextlib
import os
import socket
import subprocess
import time

PORT = int(os.environ["PORT"])
DESKS = 20


class Client:
    def __init__(self, receive_buffer=None):
        self.socket = socket.socket()
        if receive_buffer:
            self.socket.setsockopt(socket.SOL_SOCKET, socket.SO_RCVBUF, receive_buffer)
        self.socket.settimeout(120)
        self.socket.connect(("127.0.0.1", PORT))
        self.input = self.socket.makefile("r")

    def send(self, line):
        self.socket.sendall(f"{line}\n".encode())

    def read(self):
        """Returns the next message, as a list of lines that are split into words."""
        lines = [self.input.readline().split()]
        if lines[0][0] in ("batch", "held", "quotes", "why"):
            while lines[-1][0] != "end":
                lines.append(self.input.readline().split())
        return lines

    def ask(self, line):
        self.send(line)
        return self.read()

    def watch(self, pairs):
        """Adds pairs, and returns the lines of the batch that follows."""
        assert self.ask("watch " + " ".join(pairs)) == [["ok"]]
        return self.read()[1:-1]


@contextlib.contextmanager
def server(title):
    """Starts the server, and yields its desks, signed in."""
    started = time.monotonic()
    tokens = {f"desk{n}": os.urandom(16).hex() for n in range(DESKS)}
    setting = ",".join(f"{name}:{token}" for name, token in tokens.items())
    process = subprocess.Popen(
        [os.environ["PROGRAM"], "--listen", f"127.0.0.1:{PORT}"],
        env={**os.environ, "DESK_TOKENS": setting},
        stdout=subprocess.PIPE,
    )
    try:
        assert process.stdout.readline().startswith(b"listening")
        desks = [Client() for _ in tokens]
        for desk, (name, token) in zip(desks, tokens.items()):
            assert desk.ask(f"desk {token}") == [["ok", name]]
            desk.token = token
        yield desks
        process.terminate()
        assert process.wait(10) == 0
    finally:
        process.kill()
    print(f"{title}: {time.monotonic() - started:.1f} s")


def pair(base, counter):
    def code(n):
        return "A" + chr(65 + n // 26) + chr(65 + n % 26)

    return f"{code(base)}/{code(counter)}"
