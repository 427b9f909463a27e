#!/usr/bin/env python3
"""Has a desk follow the market by moves, and checks that screens only ever see whole steps.

The desk sends a line each millisecond, which is faster than a scene can.
"""
import itertools
import random
import socket
import time
from concurrent.futures import ThreadPoolExecutor
from datetime import datetime, timedelta
from decimal import Decimal

from harness import Client, server

STEPS = 200


def market_steps():
    """Yields six prices for each step, which are 0.005% either side of the true rates."""
    rng = random.Random(1)
    worth = {"EUR": 162.86, "GBP": 190.63, "USD": 150.1, "JPY": 1}
    while True:
        worth = {code: value * rng.gauss(1, 0.0002) for code, value in worth.items()}
        yield {
            f"{base}/{counter}": [
                round(Decimal(worth[base] / worth[counter] * side), 10)
                for side in (0.99995, 1.00005)
            ]
            for base, counter in itertools.combinations(worth, 2)
        }


def send_slowly(desk, step):
    quotes = [f"quote {name} {bid} {ask} 60000" for name, (bid, ask) in step.items()]
    for line in ["move", *quotes, "end"]:
        desk.send(line)
        time.sleep(0.001)
    assert [line[0] for line in desk.read()] == ["moved", *["live"] * 6, "end"]


def follow(screen, steps):
    """Applies batches until the screen shows the last step, and returns their times."""
    shown, times = {}, []
    while shown != steps[-1]:
        header, *prices, _ = screen.read()
        times.append(datetime.strptime(header[2], "%Y-%m-%dT%H:%M:%S.%fZ"))
        shown.update({name: [Decimal(bid), Decimal(ask)] for _, name, bid, ask, _ in prices})
        assert shown in steps, f"batch {header[1]} doesn't show one move's prices"
    return times


with server("a desk follows the market by moves") as (desk, *_):
    desk.socket.setsockopt(socket.IPPROTO_TCP, socket.TCP_NODELAY, 1)
    steps = list(itertools.islice(market_steps(), STEPS + 1))
    send_slowly(desk, steps[0])

    with ThreadPoolExecutor(2) as pool:
        followers = []
        for pace in (10, 1000):
            screen = Client()
            assert screen.ask(f"pace {pace}") == [["ok"]]
            assert screen.ask("watch " + " ".join(steps[0])) == [["ok"]]
            followers.append(pool.submit(follow, screen, steps))

        for step in steps[1:]:
            send_slowly(desk, step)

    fast, slow = (follower.result() for follower in followers)
    assert len(fast) > len(slow) >= 3
    assert all(later - earlier >= timedelta(seconds=1) for earlier, later in zip(slow, slow[1:]))
