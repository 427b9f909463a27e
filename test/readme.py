#!/usr/bin/env python3
"""Runs the example in README.md, and checks that it prints what's shown there."""
import subprocess
from pathlib import Path

from harness import PORT, empty_server


def untimed(lines):
    """Drops the words that README.md says will vary."""
    timed = ("batch ", "price ")
    return [line.rpartition(" ")[0] if line.startswith(timed) else line for line in lines]


readme = (Path(__file__).parent.parent / "README.md").read_text()
section = readme.split("## An example\n")[1].split("\n## ")[0]
example = [line.strip() for line in section.splitlines() if line.startswith("    ")]
commands = "\n".join(line[2:] for line in example if line.startswith("$ "))
shown = [line for line in example if not line.startswith("$ ")]

with empty_server("the example in README.md", ["london"]) as tokens:
    commands = commands.replace("/9000", f"/{PORT}")
    commands = commands.replace("london-0123456789abcdef", tokens["london"])
    printed = subprocess.check_output(["bash", "-c", commands], text=True, timeout=60)
    assert shown and untimed(printed.splitlines()) == untimed(shown), printed
