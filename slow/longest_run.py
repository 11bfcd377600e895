#!/usr/bin/env python3
"""Erases a full page a key at a time, and restores it. Run it in an empty folder, with the built
server's path in PROGRAM and a free port in PORT."""
import sys
import time
from pathlib import Path

sys.dont_write_bytecode = True
sys.path.append(str(Path(__file__).resolve().parent.parent / "test"))
from classroom import MAX_CELLS, PUPILS, Client, owners, page, print_client, start_server, token

LINES = 1_000


def main():
    server = start_server()
    try:
        pupils = [Client(f"braille {token(name)} 12") for name in PUPILS]
        pupil = pupils.pop()
        pupils.clear()  # The others leave, and their notices wait.

        print_client().send(f"give 1 | {PUPILS[-1]}")
        for line in range(LINES):
            if line > 0:
                pupil.send("enter")
            pupil.send("type " + "⣿" * 19)
        for _ in range(MAX_CELLS):
            pupil.send("backspace")
        pupil.send("backspace", "error edge")
        assert page() == {"1": ""}

        began = time.monotonic()
        pupil.send("restore")
        print(f"restore: {time.monotonic() - began:.3f} s")
        assert list(page().values()) == ["[12345678]" * 19] * LINES
        assert list(owners().values()) == [PUPILS[-1]] * LINES
    finally:
        server.kill()


main()
