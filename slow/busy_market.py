#!/usr/bin/env python3
"""Checks the times that the owner has asked for, on a machine that's doing nothing else.

    stet build && PROGRAM=tmp/main PORT=9000 slow/busy_market.py [CHECK...]
"""
import random
import sys
import time
from pathlib import Path

sys.path.insert(0, str(Path(__file__).parent.parent / "test"))
from harness import server
from loads import Crowd, Market, screen, sleep_until

rng = random.Random(1)


def expect_within(limit, seconds, what):
    print(f"{what}: {seconds:.2f} s, of {limit:.2f} s allowed")
    assert seconds <= limit


def run_of_expiries(watched, gap):
    with server(f"screens of {watched} pairs, and an expiry every {gap} ms") as (last, *desks):
        market = Market(rng, desks, currencies=246, quotes_each=100)
        for name in ("EUR/USD", "EUR/CHF"):
            assert last.ask(market.quote(name))[0][0] == "live"

        screens = [screen(["EUR/USD", *market.sample(watched - 1)]) for _ in range(200)]
        with Crowd(screens, "no_price EUR/USD\n") as crowd:
            start = time.monotonic()
            assert last.ask(market.quote("EUR/USD", 15_000))[0][0] == "live"
            for n, desk in enumerate(desks[:8]):
                lifetimes = range(10_000 + n * 100 * gap, 10_000 + (n + 1) * 100 * gap, gap)
                desk.send("\n".join(map(market.quote, desk.book, lifetimes)))

            sleep_until(start + 16)
            assert last.ask("pull EUR/CHF") == [["ok"]]
            pulled = time.monotonic()
            expect_within(2, crowd.last_to_see() - (start + 15), "the last withdrawal")
            expect_within(2, pulled - (start + 16), "the pull")


def expiries_under_large_screens():
    run_of_expiries(watched=500, gap=50)


def expiries_under_small_screens():
    run_of_expiries(watched=30, gap=17)


CHECKS = [
    expiries_under_large_screens,
    expiries_under_small_screens,
]

for check in [globals()[name] for name in sys.argv[1:]] or CHECKS:
    check()
