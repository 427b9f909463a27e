#!/usr/bin/env python3
"""Runs the built server at its largest sizes, on real sockets and the real clock.

Prices are checked against Python's exact fractions.
"""
import math
import random
import time
from fractions import Fraction

from harness import DESKS, HOUR, Client, pair, server

QUOTES_PER_DESK, CURRENCIES, WATCHED = 100, 250, 1000
SCALE = 10**10


def decimal(units):
    return f"{units // SCALE}.{units % SCALE:010}"


def best_rate(rates, start, end, legs=3):
    """Tries every chain. `rates` lists the (currency, rate) trades from each currency."""
    found = [0]
    for currency, rate in rates[start]:
        if currency == end:
            found.append(rate)
        elif legs > 1 and (rest := best_rate(rates, currency, end, legs - 1)):
            found.append(rate * rest)
    return max(found)


def full_market():
    rng = random.Random(1)
    worth = [rng.randrange(1, 100_000) for _ in range(CURRENCIES)]
    every_pair = [(a, b) for a in range(CURRENCIES) for b in range(CURRENCIES) if a != b]
    rates = [[] for _ in worth]
    last_quotes = {}
    with server("a full market and a full screen") as desks:
        for desk in desks:
            for base, counter in rng.sample(every_pair, QUOTES_PER_DESK):
                middle = worth[base] * SCALE // worth[counter]
                bid = middle - middle // rng.randrange(1000, 9000)
                ask = middle + middle // rng.randrange(1000, 9000) + 1
                line = f"quote {pair(base, counter)} {decimal(bid)} {decimal(ask)} {HOUR}"
                assert desk.ask(line)[0][0] == "live"
                last_quotes[desk] = line
                rates[base].append((counter, Fraction(bid, SCALE)))
                rates[counter].append((base, Fraction(SCALE, ask)))
            assert len(desk.ask("quotes")) == QUOTES_PER_DESK + 2

        screen = Client()
        watched = rng.sample(every_pair, WATCHED)
        names = [pair(*each) for each in watched]
        shown = screen.watch(names[:500]) + screen.watch(names[500:])
        assert [line[1] for line in shown] == names
        assert screen.ask("watch EUR/USD") == [["error", "too_many_pairs"]]
        for (base, counter), line in zip(watched, shown):
            assert Fraction(line[2]) * SCALE == math.floor(best_rate(rates, base, counter) * SCALE)
            assert Fraction(line[3]) * SCALE == math.ceil(SCALE / best_rate(rates, counter, base))
            assert screen.ask(f"why {line[1]}")[0] == ["why", *line[1:4]]

        # Each batch now takes longer than the screen's pace, but its requests are still answered.
        assert screen.ask("pace 10") == [["ok"]]
        desks[-1].send("\n".join([last_quotes[desks[-1]]] * 1000))
        time.sleep(1)
        screen.send("price EUR/USD")
        while screen.read()[0][0] == "batch":
            pass
        next_id = int(desks[0].ask(last_quotes[desks[0]])[0][1])
        assert next_id < DESKS * QUOTES_PER_DESK + 1000, "the answer waited for the quotes to stop"


def full_screen_that_ignores():
    """In a full market, a desk narrows its quotes under a screen of 1,000 pairs."""
    rng = random.Random(1)
    every_pair = [pair(a, b) for a in range(CURRENCIES) for b in range(a)]

    def quotes(names, bid):
        return [f"quote {name} {bid} 1.01 {HOUR}" for name in names]

    def next_prices(screen):
        return {name: (bid, ask) for _, name, bid, ask, _ in screen.read()[1:-1]}

    with server("a full screen ignores small changes") as desks:
        books = [rng.sample(every_pair, QUOTES_PER_DESK) for _ in desks]
        for desk, book in zip(desks, books):
            assert len(desk.move(quotes(book, "0.99"))) == QUOTES_PER_DESK + 2

        names = list(dict.fromkeys(sum(books, [])))[:WATCHED]
        plain, quiet = Client(), Client()
        assert quiet.ask("ignore 100") == [["ok"]]
        for screen in (plain, quiet):
            assert screen.ask("pace 10") == [["ok"]]
            assert len(screen.watch(names[:500]) + screen.watch(names[500:])) == WATCHED

        desks[0].move(quotes(books[0], "0.9998999999"))
        changes = next_prices(plain)
        assert all(changes[name][0] == "0.9998999999" for name in books[0])
        time.sleep(0.1)  # The other screen's pace is up too, so any batch would precede this reply.
        assert quiet.ask(f"why {names[0]}")[0] == ["why", names[0], "0.99", "1.01"]

        desks[0].move(quotes(names[:1], "0.9999"))
        changes.update(next_prices(plain))
        assert changes[names[0]][0] == "0.9999" and next_prices(quiet) == changes


def largest_move():
    """Each desk of a full market turns its 100 quotes around, in a move of 200 lines."""
    rng = random.Random(1)
    one_way = [(a, b) for a in range(CURRENCIES) for b in range(a)]

    def quote(base, counter):
        return f"quote {pair(base, counter)} 0.9{rng.randrange(10**9):09} 1.01 {HOUR}"

    with server("the largest moves") as desks:
        books = [rng.sample(one_way, QUOTES_PER_DESK) for _ in desks]
        for desk, book in zip(desks, books):
            assert len(desk.move([quote(*each) for each in book])) == QUOTES_PER_DESK + 2

        last_id = DESKS * QUOTES_PER_DESK
        for desk, book in zip(desks, books):
            names = [pair(*each) for each in book]
            lines = [quote(b, a) for a, b in book] + [f"pull {name}" for name in names]
            assert desk.move(lines)[1:-1] == [
                *(["live", str(last_id + 1 + n)] for n in range(QUOTES_PER_DESK)),
                *(["pulled", name] for name in names),
            ]
            last_id += QUOTES_PER_DESK

        assert desks[0].move([f"quote EUR/USD 1 2 {HOUR}"], "move all") == [
            ["error", "too_many_currencies"]
        ]
        for desk in desks:
            assert len(desk.move([], "move all")) == QUOTES_PER_DESK + 2


def longest_loop():
    with server("a loop through every currency") as desks:
        for n in range(CURRENCIES - 1):
            price = "99999999.9999999999"  # The loop's rate is exactly 1, but has 4,000 digits.
            name = pair(n, n + 1) if n % 2 else pair(n + 1, n)
            assert desks[n % DESKS].ask(f"quote {name} {price} {price} {HOUR}")[0][0] == "live"

        closing = pair(CURRENCIES - 1, 0)
        assert len(desks[0].ask(f"quote {closing} 100000000 100000000 {HOUR}")) == CURRENCIES + 2
        assert desks[0].ask(f"quote {closing} {price} {price} {HOUR}")[0][0] == "live"
        assert desks[0].ask(f"quote EUR/USD 1 2 {HOUR}") == [["error", "too_many_currencies"]]


def many_screens():
    with server("500 screens see an expiry") as desks:
        screens = [Client() for _ in range(500)]
        for screen in screens:
            assert screen.ask(f"pace {HOUR}") == [["ok"]]
        assert desks[0].ask(f"quote USD/JPY 150 151 {HOUR}")[0][0] == "live"

        quoted = time.monotonic()
        assert desks[1].ask("quote EUR/USD 1 2 5000")[0][0] == "live"
        for screen in screens:
            assert screen.watch(["EUR/JPY"])[0][:4] == ["price", "EUR/JPY", "150", "302"]
        for screen in screens:
            assert screen.read()[1:-1] == [["no_price", "EUR/JPY"]]
            assert 5 <= time.monotonic() - quoted < 8


full_market()
full_screen_that_ignores()
largest_move()
longest_loop()
many_screens()
