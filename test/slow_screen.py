#!/usr/bin/env python3
"""Checks that batches don't queue up for a slow screen on a real socket.

A real socket takes megabytes before a write has to wait, which the simulated network doesn't show.
"""
import itertools
import time
from datetime import datetime

from harness import Client, pair, server

CURRENCIES = 8
PAIRS = [pair(*each) for each in itertools.permutations(range(CURRENCIES), 2)]
RECEIVE_BUFFER = 4096  # Linux doubles this.


def requote(desk, turn, lifetime=60_000):
    """Changes every price, by quoting each currency against one that isn't watched."""
    for n in range(CURRENCIES):
        line = f"quote {pair(n, CURRENCIES)} 1.{turn:05} 2.{turn:05} {lifetime}"
        assert desk.ask(line)[0][0] == "live"


def fall_behind(desk):
    """Makes several hundred kilobytes of batches come due."""
    for turn in range(200):
        requote(desk, turn)
        time.sleep(0.01)


def size(message):
    return sum(len(" ".join(line)) + 1 for line in message)


def read_slowly(screen, desk, seconds, max_age, lifetime):
    """Yields each batch's number once it has been read at 20 kB a second, while quotes change."""
    turns = itertools.count()
    end = time.monotonic() + seconds
    requote(desk, next(turns), lifetime)
    while time.monotonic() < end:
        batch = screen.read()
        next_read = time.monotonic() + size(batch) / 20_000
        while time.monotonic() < next_read:
            requote(desk, next(turns), lifetime)
            time.sleep(0.005)

        taken = datetime.fromisoformat(batch[0][2].replace("Z", "+00:00"))
        age = time.time() - taken.timestamp()
        assert age < max_age, f"batch {batch[0][1]} was {age:.1f} s old"
        yield batch[0][1]


def slow_reader():
    with server("a screen that reads 20 kB a second stays close behind") as desks:
        screen = Client(RECEIVE_BUFFER)
        screen.start_screen(PAIRS, "pace 10")
        list(read_slowly(screen, desks[0], seconds=8, max_age=3, lifetime=60_000))


def acknowledging_reader():
    with server("one that acknowledges stays within a batch, with the usual buffers") as desks:
        screen = Client()
        assert (reply := screen.ask("ack 0")) == [["ok"]], reply
        screen.start_screen(PAIRS, "pace 10")
        assert screen.ask("ack 1") == [["ok"]]
        for number in read_slowly(screen, desks[0], seconds=15, max_age=1, lifetime=2000):
            assert screen.ask(f"ack {number}") == [["ok"]]


def withdrawal():
    with server("a withdrawal isn't stuck behind old batches") as desks:
        screen = Client(RECEIVE_BUFFER)
        screen.start_screen(PAIRS, "pace 10")
        fall_behind(desks[0])
        assert desks[0].ask(f"pull {pair(0, CURRENCIES)}") == [["ok"]]

        stale = []
        while ["no_price", pair(0, 1)] not in (batch := screen.read()):
            stale.append(size(batch))

        # The screen's own buffer, the server's allowance, and the batch that went over that.
        assert sum(stale) <= 2 * RECEIVE_BUFFER + 8192 + max(stale), sum(stale)


def requests():
    with server("a client's requests are carried out while its screen is behind") as desks:
        client = desks[1].another_connection(RECEIVE_BUFFER)
        client.start_screen(PAIRS, "pace 10")
        fall_behind(desks[0])
        client.send("watch USD/EUR\nwhy USD/EUR\nquote EUR/USD 1 2 60000")

        deadline = time.monotonic() + 10
        while desks[0].ask("price EUR/USD") == [["no_price", "EUR/USD"]]:
            assert time.monotonic() < deadline, "the quote waited for the screen to read"
            time.sleep(0.01)

        while client.read() != [["ok"]]:
            pass
        assert client.read()[-2] == ["no_price", "USD/EUR"]
        assert client.read() == [["why", "USD/EUR"], ["end"]]


slow_reader()
acknowledging_reader()
withdrawal()
requests()
