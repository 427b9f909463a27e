#!/usr/bin/env python3
"""Checks that a run of expiries holds up withdrawals and pulls about as little as a run of pulls.

Each load is drawn, and run both ways. Work takes no time on the simulated clock, so this needs the
built server.
"""
import contextlib
import random
import threading
import time

from harness import HOUR
from loads import Crowd, euro_on_many_screens, screen, sleep_until

LEAD_IN = 4  # Seconds from when the quotes start to go until the one that's timed does.
rng = random.Random(1)


def pollers(market, _):
    clients = [screen([]) for _ in range(40)]
    return Crowd(clients, "price ", lambda _: [f"price {market.sample(1)[0]}"])


def askers(market, _):
    clients = [screen(market.sample(30)) for _ in range(20)]
    return Crowd(clients, "why ", lambda client: [f"why {name}" for name in client.pairs])


def listing_desks(_, desks):
    return Crowd(desks, "quotes", lambda _: ["quotes"])


def pull_on_time(schedule, is_over):
    for moment, desk, name in schedule:
        if is_over.wait(moment - time.monotonic()):
            return
        desk.send(f"pull {name}")


@contextlib.contextmanager
def going(market, desks, gap, by_expiry):
    """Has one of these desks' quotes go every `gap` ms."""
    lifetimes = {desk: range(100 + n * gap, HOUR, len(desks) * gap) for n, desk in enumerate(desks)}
    if by_expiry:
        for desk in desks:
            quotes = map(market.quote, market.book(desk), lifetimes[desk])
            desk.send("\n".join(["move", *quotes, "end"]))
        yield
        return

    start, is_over = time.monotonic(), threading.Event()
    schedule = [
        (start + ms / 1000, desk, name)
        for desk in desks
        for name, ms in zip(market.book(desk), lifetimes[desk])
    ]
    schedule.sort(key=lambda step: step[0])
    threading.Thread(target=pull_on_time, args=(schedule, is_over), daemon=True).start()
    yield
    is_over.set()


def delay(watched, setting, gap, others, by_expiry):
    """Returns how late the last screen's withdrawal or a desk's pull was, whichever was later."""
    title = f"{watched} pairs, {setting}, {others.__name__}, a quote goes every {gap} ms"
    title += " by expiry" if by_expiry else " by pull"
    scene = euro_on_many_screens(title, random.Random(1), watched, setting)
    with scene as (market, euro_desk, desks, crowd), others(market, desks[8:]):
        assert euro_desk.ask(market.quote("EUR/USD", LEAD_IN * 1000))[0][0] == "live"
        expires = time.monotonic() + LEAD_IN
        with going(market, desks[:8], gap, by_expiry):
            sleep_until(expires)
            assert euro_desk.ask("pull EUR/CHF") == [["ok"]]
            return max(time.monotonic(), crowd.last_to_see()) - expires


choices = [
    [30, 150, 500],
    ["pace 10", "pace 1000", "ignore 100"],
    [6, 10, 25],
    [pollers, askers, listing_desks],
]
for load in zip(*(rng.sample(each, len(each)) for each in choices)):
    pulled, expired = delay(*load, by_expiry=False), delay(*load, by_expiry=True)
    print(f"{expired:.2f} s late with expiries, and {pulled:.2f} s with pulls")
    assert expired < 3 * pulled + 1
