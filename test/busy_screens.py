#!/usr/bin/env python3
"""Checks that desks and screens each get their share of the core, however busy the others are.

Work takes no time on the simulated clock, so this needs the built server. Each limit is a multiple
of what the same work takes on this machine with nothing else going on.
"""
import contextlib
import random
import time

from harness import pair, server
from loads import Crowd, Market, screen, seconds_for

CURRENCIES, QUOTES_PER_DESK, BURST = 249, 50, 500
SPARE_PAIR = pair(0, CURRENCIES)  # No chain can price this.


def singles(market, desk, count=BURST):
    return [market.quote(market.book(desk)[-1]) for _ in range(count)]


def moves(market, desk):
    """Makes as many quotes as `singles`, by moves of the desk's whole book."""
    return ["move", *map(market.quote, market.book(desk)), "end"] * (BURST // QUOTES_PER_DESK)


def burst(market, desk, limit=120, requests=singles):
    """Sends many quotes and then a pull, and returns whether they were carried out in time."""
    deadline = time.monotonic() + limit
    desk.send("\n".join(requests(market, desk) + [f"pull {market.book(desk)[-1]}"]))
    with contextlib.suppress(TimeoutError):
        while (left := deadline - time.monotonic()) > 0:
            desk.socket.settimeout(left)
            if desk.read() == [["ok"]]:
                return True
    return False


def only_read(_):
    return []


def watch_again(market):
    pairs = " ".join(market.sample(200))
    return [f"watch {pairs}", f"unwatch {pairs}"]


def poll(market):
    return [f"price {name}" for name in market.sample(200)]


# Each way to ask for a lot of pricing: the number of clients, how many pairs each one watches, what
# they send, and how many pairs the desk watches on its own connection.
LOADS = {
    "a large screen": (1, 500, only_read, 0),
    "many screens": (40, 30, only_read, 0),
    "screens that keep adding pairs": (3, 0, watch_again, 0),
    "clients that poll": (60, 0, poll, 0),
    "the desk's own screen": (0, 0, only_read, 500),
}


def fast_screen(market, watched):
    return screen(market.sample(watched), "pace 10")


def holds_up_a_desk(market, load, desk, limit):
    count, watched, requests, own_pairs = load
    sender = desk.another_connection()
    if own_pairs:
        sender.start_screen(market.sample(own_pairs), "pace 10")

    clients = [fast_screen(market, watched) if watched else screen([]) for _ in range(count)]
    with Crowd(clients, "\n", lambda _: requests(market), sends_ahead=True):
        time.sleep(1)  # The load takes a moment to get going.
        was_in_time = burst(market, sender, limit) and burst(market, sender, limit, moves)
    sender.abort()
    return not was_in_time


def seconds_to_withdraw(market, desks, requests):
    """Lets a quote expire while all the other desks send `requests(desk)` as fast as they can."""
    witness = fast_screen(market, 500)
    others = [desk.another_connection() for desk in desks[1:]]
    with Crowd(others, "\n", requests, sends_ahead=True):
        assert desks[0].ask(f"quote {SPARE_PAIR} 1 1 1000")[0][0] == "live"
        expires = time.monotonic() + 1
        witness.send(f"watch {SPARE_PAIR}")
        while ["no_price", SPARE_PAIR] not in witness.read():
            pass
        return time.monotonic() - expires


with server("desks and screens share the core") as desks:
    market = Market(random.Random(1), desks, CURRENCIES, QUOTES_PER_DESK)
    alone = seconds_for(lambda: burst(market, desks[0]))
    one_batch = seconds_for(lambda: fast_screen(market, 500).abort())
    limit = 10 * (alone + one_batch)

    too_slow = [name for name in LOADS if holds_up_a_desk(market, LOADS[name], desks[0], limit)]
    assert not too_slow, f"a pull waited over {limit:.1f} s for {too_slow}"
    late = seconds_to_withdraw(market, desks, lambda desk: singles(market, desk, 200))
    assert late < 20 * one_batch

    # A move can't be interrupted, so a withdrawal may wait for a few from each desk.
    one_each = len(desks) * alone * QUOTES_PER_DESK / BURST
    late = seconds_to_withdraw(market, desks, lambda desk: moves(market, desk))
    assert late < 20 * one_batch + 4 * one_each
