#!/usr/bin/env python3
"""Checks who gets into a small server, whatever the other clients do and in whatever order."""
import contextlib
import random
import socket
import threading
import time

from harness import PORT, Client, arrive, empty_server, fill

OPEN_FILES = 64
FIRST_REQUESTS = ["watch EUR/USD", "price EUR/USD", "pace 10", "why EUR/USD", "quotes", "price EUR"]


def comings_and_goings(desk_count):
    rng = random.Random(desk_count)
    names = [f"desk{n}" for n in range(desk_count)]
    with empty_server(f"clients come and go, with {desk_count} desks", names, OPEN_FILES) as tokens:
        sign_ins = [f"desk {token}" for token in tokens.values()]
        desks, guests, silent = fill(sign_ins[0]), [], []
        connections = len(desks)
        kept = min(2 * desk_count, connections // 2)
        while desks:
            desks.pop().leave()

        for step in range(1500):
            has_room = len(desks) + len(guests) + len(silent) < connections
            has_seat = has_room and len(guests) + len(silent) < connections - kept
            action = rng.choice(["guest"] * 6 + ["desk", "silent", "speak", "sign in", "leave"])
            if action == "leave" or len(desks) > rng.randrange(4 * kept):
                if group := desks if action != "leave" else rng.choice([guests, silent]):
                    group.pop(rng.randrange(len(group))).leave()
            elif action == "silent" and has_seat:
                silent.append(Client())
            elif action == "speak" and silent:
                guests.append(silent.pop())
                assert guests[-1].ask("pace 10") == [["ok"]]
            elif action == "sign in" and guests:
                desks.append(guests.pop(rng.randrange(len(guests))))
                desks[-1].send(rng.choice(sign_ins))
                while len(reply := desks[-1].read()[0]) != 2:
                    pass  # That was a screen's batch.
                assert reply[0] == "ok"
            elif action in ("guest", "desk") and (has_room or not silent):
                is_desk = action == "desk"
                client = arrive(rng.choice(sign_ins if is_desk else FIRST_REQUESTS))
                counts = f"{len(desks)} desks and {len(guests) + len(silent)} others"
                assert bool(client) == (has_room if is_desk else has_seat), (step, action, counts)
                if client:
                    (desks if is_desk else guests).append(client)


# What each client of a crowd sends when it connects, and what it then keeps sending. It pays no
# attention to a refusal, and connects again once its connection is closed.
CROWDS = {
    "screens": (b"watch EUR/USD\n", b""),
    "polling clients": (b"price EUR/USD\n", b"price EUR/USD\n"),
    "bad requests": (b"price EUR\n", b"price EUR\n"),
    "wrong tokens": (b"desk wrong\n", b"quotes\n"),
    "endless lines": (b"a" * 5000, b"a"),
    "silent clients": (b"", b""),
    "unfinished lines": (b"watch", b" "),
}


def pester(first, then, is_over):
    while not is_over.wait(0.1):
        with contextlib.suppress(OSError), socket.create_connection(("127.0.0.1", PORT)) as client:
            client.sendall(first)
            client.settimeout(0.05)
            while not is_over.is_set():
                with contextlib.suppress(TimeoutError):
                    if client.recv(100) == b"" and not then:
                        break
                    time.sleep(0.05)
                client.sendall(then)


def gets_in(token, seconds):
    deadline = time.monotonic() + seconds
    while time.monotonic() < deadline:
        with contextlib.suppress(ConnectionResetError):
            if desk := arrive(f"desk {token}"):
                return desk
        time.sleep(0.1)


def locks_out_a_desk(name):
    with empty_server(f"a crowd of {name}", ["london"], OPEN_FILES) as tokens:
        screens = fill("watch EUR/USD")
        is_over = threading.Event()
        crowd = [threading.Thread(target=pester, args=(*CROWDS[name], is_over)) for _ in range(10)]
        for client in crowd:
            client.start()
        try:
            time.sleep(0.5)
            desk = gets_in(tokens["london"], seconds=4)
        finally:
            is_over.set()
            for client in crowd:
                client.join()

        for screen in screens:
            assert screen.read()[0][:2] == ["batch", "1"] and screen.ask("pace 10") == [["ok"]]
        return desk is None


locked_out = [name for name in CROWDS if locks_out_a_desk(name)]
assert not locked_out, f"a desk was locked out by {locked_out}"
for count in (1, 3, 20):
    comings_and_goings(count)
