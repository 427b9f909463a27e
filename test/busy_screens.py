#!/usr/bin/env python3
"""Checks that desks get their share of the core, however much pricing the screens ask for.

Work takes no time on the simulated clock, so this needs the built server. Each limit is a multiple
of what the same work takes on this machine with nothing else going on.
"""
import contextlib
import random
import socket
import threading
import time

from harness import Client, pair, server

CURRENCIES, QUOTES_PER_DESK, BURST = 250, 50, 500
HOUR = 3_600_000

rng = random.Random(1)
every_pair = [pair(a, b) for a in range(CURRENCIES) for b in range(CURRENCIES) if a != b]


def quote(name):
    return f"quote {name} 0.99{rng.randrange(100):02} 1.00{rng.randrange(100):02} {HOUR}"


def seconds_for(work):
    started = time.monotonic()
    work()
    return time.monotonic() - started


def burst(desk, limit=120):
    """Sends many quotes and then a pull, and waits until they've all been carried out."""
    deadline = time.monotonic() + limit
    desk.send("\n".join([quote(QUOTED) for _ in range(BURST)] + [f"pull {QUOTED}"]))
    with contextlib.suppress(TimeoutError):
        while (left := deadline - time.monotonic()) > 0:
            desk.socket.settimeout(left)
            if desk.read() == [["ok"]]:
                return
    raise AssertionError(f"the pull was still waiting after {limit:.1f} s")


def start_watching(client, count):
    assert client.ask("pace 10") == [["ok"]]
    assert len(client.watch(rng.sample(every_pair, count))) == count
    return client


@contextlib.contextmanager
def kept_busy(clients):
    """Has each client read all that it's sent."""

    def read(client):
        with contextlib.suppress(OSError):
            while client.socket.recv(1 << 20):
                pass

    for client in clients:
        threading.Thread(target=read, args=(client,), daemon=True).start()
    yield
    for client in clients:
        client.socket.shutdown(socket.SHUT_RDWR)
        client.input.close()
        client.socket.close()


with server("desks aren't kept waiting by busy screens") as desks:
    for desk in desks:
        for QUOTED in rng.sample(every_pair, QUOTES_PER_DESK):
            assert desk.ask(quote(QUOTED))[0][0] == "live"

    alone = seconds_for(lambda: burst(desk))
    screen = Client()
    one_batch = seconds_for(lambda: start_watching(screen, 500))
    limit = 10 * (alone + one_batch)

    with kept_busy([screen]):
        burst(desk, limit)
