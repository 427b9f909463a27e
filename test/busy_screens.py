#!/usr/bin/env python3
"""Checks that desks and screens each get their share of the core, however busy the others are.

Work takes no time on the simulated clock, so this needs the built server. Each limit is a multiple
of what the same work takes on this machine with nothing else going on.
"""
import contextlib
import random
import socket
import struct
import threading
import time

from harness import HOUR, Client, pair, server
from loads import seconds_for

CURRENCIES, QUOTES_PER_DESK, BURST = 249, 50, 500
SPARE_PAIR = pair(0, CURRENCIES)  # No chain can price this.

rng = random.Random(1)
every_pair = [pair(a, b) for a in range(CURRENCIES) for b in range(CURRENCIES) if a != b]


def quote(name):
    return f"quote {name} 0.99{rng.randrange(100):02} 1.00{rng.randrange(100):02} {HOUR}"


def singles(desk):
    return [quote(desk.pair) for _ in range(BURST)]


def moves(desk):
    """Makes as many quotes as `singles`, by moves of the desk's whole book."""
    return ["move", *map(quote, desk.book), "end"] * (BURST // QUOTES_PER_DESK)


def burst(desk, limit=120, requests=singles):
    """Sends many quotes and then a pull, and returns whether they were carried out in time."""
    deadline = time.monotonic() + limit
    desk.send("\n".join(requests(desk) + [f"pull {desk.pair}"]))
    with contextlib.suppress(TimeoutError):
        while (left := deadline - time.monotonic()) > 0:
            desk.socket.settimeout(left)
            if desk.read() == [["ok"]]:
                return True
    return False


def signed_in(desk):
    """Opens another connection for a desk."""
    client = Client()
    assert client.ask(f"desk {desk.token}")[0][0] == "ok"
    client.pair, client.book = desk.pair, desk.book
    return client


def watching(client, count):
    assert client.ask("pace 10") == [["ok"]]
    assert len(client.watch(rng.sample(every_pair, count))) == count
    return client


def close(client):
    client.socket.setsockopt(socket.SOL_SOCKET, socket.SO_LINGER, struct.pack("ii", 1, 0))
    client.socket.shutdown(socket.SHUT_RDWR)
    client.input.close()
    client.socket.close()


@contextlib.contextmanager
def kept_busy(clients, requests):
    """Has each client read all that it's sent, and send `requests(client)` over and over."""

    def read(client):
        with contextlib.suppress(OSError):
            while client.socket.recv(1 << 20):
                pass

    def write(client, lines):
        with contextlib.suppress(OSError):
            while lines:
                client.send("\n".join(lines))

    for client in clients:
        threading.Thread(target=read, args=(client,), daemon=True).start()
        threading.Thread(target=write, args=(client, requests(client)), daemon=True).start()
    yield
    for client in clients:
        close(client)


def only_read(_):
    return []


def watch_again(_):
    pairs = " ".join(rng.sample(every_pair, 200))
    return [f"watch {pairs}", f"unwatch {pairs}"]


def poll(_):
    return [f"price {name}" for name in rng.sample(every_pair, 200)]


def requote(desk):
    return [quote(desk.pair) for _ in range(200)]


# Each way to ask for a lot of pricing: the clients, what they send, and how many pairs the desk
# watches on its own connection.
LOADS = {
    "a large screen": (lambda: [watching(Client(), 500)], only_read, 0),
    "many screens": (lambda: [watching(Client(), 30) for _ in range(40)], only_read, 0),
    "screens that keep adding pairs": (lambda: [Client() for _ in range(3)], watch_again, 0),
    "clients that poll": (lambda: [Client() for _ in range(60)], poll, 0),
    "the desk's own screen": (lambda: [], only_read, 500),
}


def holds_up_a_desk(load, desk, limit):
    clients, requests, own_pairs = load
    client = watching(signed_in(desk), own_pairs) if own_pairs else signed_in(desk)
    with kept_busy(clients(), requests):
        time.sleep(1)  # The load takes a moment to get going.
        was_in_time = burst(client, limit) and burst(client, limit, moves)
    close(client)
    return not was_in_time


def seconds_to_withdraw(desks, requests):
    """Lets a quote expire while all the other desks send quotes as fast as they can."""
    screen = watching(Client(), 500)
    with kept_busy([signed_in(desk) for desk in desks[1:]], requests):
        assert desks[0].ask(f"quote {SPARE_PAIR} 1 1 1000")[0][0] == "live"
        expires = time.monotonic() + 1
        screen.send(f"watch {SPARE_PAIR}")
        while ["no_price", SPARE_PAIR] not in screen.read():
            pass
        return time.monotonic() - expires


with server("desks and screens share the core") as desks:
    for desk in desks:
        desk.book = rng.sample(every_pair, QUOTES_PER_DESK)
        for desk.pair in desk.book:
            assert desk.ask(quote(desk.pair))[0][0] == "live"

    alone = seconds_for(lambda: burst(desks[0]))
    first = Client()
    one_batch = seconds_for(lambda: watching(first, 500))
    close(first)
    limit = 10 * (alone + one_batch)

    too_slow = [name for name, load in LOADS.items() if holds_up_a_desk(load, desks[0], limit)]
    assert not too_slow, f"a pull waited over {limit:.1f} s for {too_slow}"
    assert seconds_to_withdraw(desks, requote) < 20 * one_batch

    # A move can't be interrupted, so a withdrawal may wait for a few from each desk.
    one_each = len(desks) * alone * QUOTES_PER_DESK / BURST
    assert seconds_to_withdraw(desks, moves) < 20 * one_batch + 4 * one_each
