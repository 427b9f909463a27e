#!/usr/bin/env python3
"""Checks the times that the owner has asked for, on a machine that's doing nothing else.

    stet build && PROGRAM=tmp/main PORT=9000 slow/busy_market.py [CHECK...]
"""
import contextlib
import random
import sys
import threading
import time
from pathlib import Path

sys.path.insert(0, str(Path(__file__).parent.parent / "test"))
from harness import server
from loads import Crowd, Market, euro_on_many_screens, screen, seconds_for, sleep_until

rng = random.Random(1)


def expect_within(limit, seconds, what):
    print(f"{what}: {seconds:.2f} s, of {limit:.2f} s allowed")
    assert seconds <= limit


def run_of_expiries(watched, gap):
    title = f"screens of {watched} pairs, and an expiry every {gap} ms"
    with euro_on_many_screens(title, rng, watched) as (market, euro_desk, desks, crowd):
        start = time.monotonic()
        assert euro_desk.ask(market.quote("EUR/USD", 15_000))[0][0] == "live"
        for n, desk in enumerate(desks[:8]):
            lifetimes = range(10_000 + n * 100 * gap, 10_000 + (n + 1) * 100 * gap, gap)
            desk.send("\n".join(map(market.quote, market.book(desk), lifetimes)))

        sleep_until(start + 16)
        assert euro_desk.ask("pull EUR/CHF") == [["ok"]]
        pulled = time.monotonic()
        expect_within(2, crowd.last_to_see() - (start + 15), "the last withdrawal")
        expect_within(2, pulled - (start + 16), "the pull")


def expiries_under_large_screens():
    run_of_expiries(watched=500, gap=50)


def expiries_under_small_screens():
    run_of_expiries(watched=30, gap=17)


def small_market(desks):
    return Market(rng, desks[:4], currencies=40, quotes_each=50)


def large_market(desks):
    return Market(rng, desks, currencies=250, quotes_each=100)


def send_steadily(desk, lines):
    """Sends 50 lines a second from another thread, and returns a list of when each was sent."""
    times = []

    def send():
        start = time.monotonic()
        with contextlib.suppress(OSError):
            for n, line in enumerate(lines):
                sleep_until(start + n / 50)
                times.append(time.monotonic())
                desk.send(line)

    threading.Thread(target=send, daemon=True).start()
    return times


def screens_that_ask_why():
    with server("200 screens ask why of 1,000 pairs each") as desks:
        market, desk = small_market(desks), desks[0]
        screens = [screen(market.sample(1000)) for _ in range(200)]
        with Crowd(screens, "why ", lambda each: [f"why {name}" for name in each.pairs]) as crowd:
            time.sleep(1)
            answered = list(crowd.counts)
            lines = [*market.quotes(desk, 250), f"pull {market.book(desk)[0]}"]
            sent, delays = send_steadily(desk, lines), []
            for n in range(len(lines)):
                assert desk.read()[0][0] == ("live" if n < 250 else "ok")
                delays.append(time.monotonic() - sent[n])

            expect_within(2, max(delays), "the latest reply")
            assert all(now > earlier for now, earlier in zip(crowd.counts, answered))


def desk_that_waits(make_market, quotes, screens, watched):
    with server(f"a desk waits for each reply, beside {screens} x {watched} pairs") as desks:
        market, desk = make_market(desks), desks[0]

        def ask_each(count=quotes):
            for line in market.quotes(desk, count):
                assert desk.ask(line)[0][0] == "live"

        alone = seconds_for(ask_each)
        expiring = market.book(desks[1])[0]
        assert desks[1].ask(f"pull {expiring}") == [["ok"]]
        clients = [screen(market.sample(watched), "pace 10") for _ in range(screens)]
        with Crowd(clients, "batch ") as crowd:
            expect_within(3 * alone + 1, seconds_for(ask_each), f"{quotes} quotes")
            batches = list(crowd.counts)
            ask_each(10 * quotes)
            assert all(now > earlier for now, earlier in zip(crowd.counts, batches))

            # The market's currencies may be all that are allowed, so this is just the best price.
            assert desks[1].ask(f"quote {expiring} 1 1 1000")[0][0] == "live"
            expires = time.monotonic() + 1
            witness = screen([expiring], "pace 3600000")
            with Crowd([witness], "batch ") as told:
                while not told.counts[0] and time.monotonic() < expires + 2:
                    ask_each(1)
                expect_within(2, told.last_to_see() - expires, "the withdrawal")


def waiting_desk_beside_a_large_screen():
    desk_that_waits(large_market, quotes=100, screens=1, watched=500)


def waiting_desk_beside_many_screens():
    desk_that_waits(small_market, quotes=1000, screens=200, watched=30)


def one_watch_for_each_pair():
    with server("a screen sends 1,000 watch lines") as desks:
        market = large_market(desks)
        send_steadily(desks[0], market.quotes(desks[0], 10_000))
        client, names = screen([]), market.sample(1000)
        start, replies, priced = time.monotonic(), 0, set()
        client.send("\n".join(f"watch {name}" for name in names))
        while replies < 1000 or priced != set(names):
            message = client.read()
            if message[0][0] == "batch":
                priced.update(line[1] for line in message[1:-1])
            else:
                assert message == [["ok"]]
                replies += 1

        expect_within(5, time.monotonic() - start, "all the prices")


CHECKS = [
    expiries_under_large_screens,
    expiries_under_small_screens,
    screens_that_ask_why,
    waiting_desk_beside_a_large_screen,
    waiting_desk_beside_many_screens,
    one_watch_for_each_pair,
]

for check in [globals()[name] for name in sys.argv[1:]] or CHECKS:
    check()
