#!/usr/bin/env python3
"""Checks that a busy desk gets its share of the core, whatever kind of request the screens send.

Each kind is run with a drawn number of screens. The share should be a half, but other scripts run
beside this one, so it only has to be a sixth. slow/busy_market.py has closer limits.
"""
import random
import statistics
import time

from harness import server
from loads import Crowd, Market, screen

rng = random.Random(1)

# What each screen sends again and again, given one of its pairs.
KINDS = {
    "why": lambda name: [f"why {name}"],
    "price": lambda name: [f"price {name}"],
    "watch": lambda name: [f"watch {name}"],
    "unwatch": lambda name: [f"unwatch {name}", f"watch {name}"],
    "pace": lambda _: ["pace 10", "pace 20"],
    "ignore": lambda _: ["ignore 5", "ignore 0"],
    "ack": lambda _: ["ack 0"],
    "a refused request": lambda _: ["quotes", "why EUR/EUR"],
    "nothing": lambda _: [],
}


def send_ahead(desk, lines):
    desk.send("\n".join(lines))
    for _ in lines:
        assert desk.read()[0][0] in ("live", "ok")


def wait_for_each(desk, lines):
    for line in lines:
        send_ahead(desk, [line])


def rate(send, desk, lines, seconds):
    """Returns how many times a second the desk gets through these lines."""
    started, count = time.monotonic(), 0
    while time.monotonic() - started < seconds:
        send(desk, lines)
        count += 1
    return count / (time.monotonic() - started)


def rates(send, kind, count, at_once):
    """Returns the desk's rate on a new server, first alone and then beside the screens."""

    def requests(client):
        return [line for name in client.pairs[:at_once] for line in KINDS[kind](name)]

    with server(f"{send.__name__} beside {count} screens that send {kind} x {at_once}") as desks:
        market, desk = Market(rng, desks[:4], currencies=40, quotes_each=50), desks[0]

        # No screen's price depends on the pair that's pulled, but each has to find that out.
        lines = market.quotes(desk, 100) + [market.quote("EUR/USD"), "pull EUR/USD"] * 50
        alone = rate(send, desk, lines, 0.3)
        with Crowd([screen(market.sample(500)) for _ in range(count)], "\n", requests) as crowd:
            busy = rate(send, desk, lines, 1)
            crowd.last_to_see()  # Every screen is served too.
        return alone, busy


for send in (send_ahead, wait_for_each):
    found = [rates(send, kind, rng.choice([40, 200]), rng.choice([1, 500])) for kind in KINDS]
    typical = statistics.median(alone for alone, _ in found)
    shares = [round(busy / min(alone, typical), 2) for alone, busy in found]
    print(dict(zip(KINDS, shares)))
    assert min(shares) > 1 / 6
