#!/usr/bin/env python3
"""Checks that a full server doesn't drop a watching screen that takes over a minute to send a line.

    stet build && PROGRAM=tmp/main PORT=9000 slow/slow_line.py
"""
import sys
import time
from pathlib import Path

sys.path.insert(0, str(Path(__file__).parent.parent / "test"))
from harness import FULL, Client, empty_server, fill

with empty_server("a screen with a slow line keeps its place", ["london"], open_files=64) as tokens:
    screen = Client()
    screen.watch(["EUR/USD"])
    desks = fill(f"desk {tokens['london']}")

    for byte in b"pace 100":
        screen.socket.sendall(bytes([byte]))
        time.sleep(9)

    assert Client().ask("watch EUR/USD") == FULL
    assert screen.ask("") == [["ok"]]
