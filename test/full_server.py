#!/usr/bin/env python3
"""Checks that desks can get into a server that's full of other clients.

The number of connections comes from the limit on open files, so this needs the built server.
"""
import time

from harness import FULL, Client, Desk, empty_server, fill

NAMES = ["london", "tokyo"]


def fill_with_screens():
    screens = fill("watch EUR/USD")
    for screen in screens:
        assert screen.read()[0][:2] == ["batch", "1"]
    return screens


def quote_and_leave(tokens):
    desk = Desk("london", tokens["london"])
    assert desk.ask("quote EUR/USD 1.0850 1.0852 60000") == [["live", "1"]]
    desk.leave()


def pull_from_every_screen(desk, screens):
    assert desk.ask("pull EUR/USD") == [["ok"]]
    for screen in screens:
        assert screen.read()[1:-1] == [["no_price", "EUR/USD"]]


def watching_screens():
    with empty_server("a server that's full of screens", NAMES, open_files=1024) as tokens:
        quote_and_leave(tokens)
        screens = fill_with_screens()
        desks = [Desk(name, tokens[name]) for name in NAMES * 2]
        pull_from_every_screen(desks[0], screens)


def polling_clients():
    with empty_server("a server that's full of polling clients", NAMES, open_files=1024) as tokens:
        clients = fill("price EUR/USD")
        assert fill("watch EUR/USD") == []
        desk = Desk("london", tokens["london"])
        assert Client().ask("desk london") == [["error", "bad_token"]]
        clients.pop().leave()
        assert len(fill_with_screens()) == 1
        desk.leave()


def silent_clients():
    with empty_server("a full server with silent clients", NAMES, open_files=1024) as tokens:
        quote_and_leave(tokens)
        screens = fill_with_screens()
        _silent = [Client() for _ in range(50)]
        deadline = time.monotonic() + 10
        while (desk := Client()).ask(f"desk {tokens['london']}") == FULL:
            time.sleep(1)
            assert time.monotonic() < deadline, "london was locked out"
        pull_from_every_screen(desk, screens)


watching_screens()
polling_clients()
silent_clients()
