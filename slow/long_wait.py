#!/usr/bin/env python3
"""Checks that a batch that's over a minute away comes on time, after a screen has paused reading.

It needs a real socket and the real clock, and takes over a minute:

    stet build && PROGRAM=tmp/main PORT=9000 slow/long_wait.py
"""
import itertools
import sys
import time
from concurrent.futures import ThreadPoolExecutor
from pathlib import Path

sys.path.insert(0, str(Path(__file__).parent.parent / "test"))
from harness import HOUR, Client, pair, server

CURRENCIES = 12
PAIRS = [pair(*each) for each in itertools.permutations(range(CURRENCIES), 2)]


def seconds_to_second_batch(screen, pause):
    """Leaves the first batch unread for a while. It's more than the screen's buffer holds."""
    time.sleep(pause)
    assert screen.read() == [["ok"]]
    assert len(screen.read()) == len(PAIRS) + 2
    assert screen.read()[0][:2] == ["batch", "2"]
    return time.monotonic() - started


with server("batches that are over a minute away") as desks:
    started = time.monotonic()
    for n in range(CURRENCIES):
        lifetime = 70_000 if n == 0 else HOUR
        line = f"quote {pair(n, CURRENCIES)} 1.12345 2.54321 {lifetime}"
        assert desks[0].ask(line)[0][0] == "live"

    # One screen's batch is due by its pace, and the others' by the expiry of a replaced quote.
    cases = [(65_000, 10, 65), (HOUR, 0, 70), (HOUR, 10, 70), (HOUR, 65, 70)]
    with ThreadPoolExecutor(len(cases)) as pool:
        waits = []
        for pace, pause, _ in cases:
            screen = Client(receive_buffer=1024)
            assert screen.ask(f"pace {pace}") == [["ok"]]
            screen.send("watch " + " ".join(PAIRS))
            waits.append(pool.submit(seconds_to_second_batch, screen, pause))

        time.sleep(1)
        assert desks[0].ask(f"quote {pair(0, CURRENCIES)} 1.2 2.2 {HOUR}")[0][0] == "live"

    late = [round(wait.result() - due, 1) for wait, (_, _, due) in zip(waits, cases)]
    assert all(0 <= seconds < 1 for seconds in late), f"the batches were late by {late} s"
