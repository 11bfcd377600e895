#!/usr/bin/env python3
"""Runs the built server with a large class, the largest page and the largest requests."""
import os
import socket
import subprocess
import time
from concurrent.futures import ThreadPoolExecutor
from pathlib import Path

PORT = int(os.environ["PORT"])
TABLE = Path(__file__).resolve().parent.parent / "tables" / "english.txt"
PUPILS = [f"pupil{number}" for number in range(60)]
MAX_CELLS = 19_999  # The page holds 20,000 marks, and its first line takes one.
UPDATES = ("row", "notices", "yours", "line", "gone", "owner")


def token(name):
    return f"{name}-0123456789abcdef"


def start_server():
    tokens = ",".join(f"{name}:{token(name)}" for name in PUPILS + ["teacher"])
    server = subprocess.Popen(
        [os.environ["PROGRAM"], "--listen", f"127.0.0.1:{PORT}", "--table", TABLE],
        env={**os.environ, "TOKENS": tokens},
        stdout=subprocess.PIPE,
    )
    assert server.stdout.readline().startswith(b"listening on")
    return server


class Client:
    def __init__(self, sign_in):
        self.socket = socket.create_connection(("127.0.0.1", PORT), timeout=60)
        self.input = self.socket.makefile(encoding="utf-8")
        self.greeting = self.send(sign_in)

    def send(self, request, expected="ok"):
        """Checks the reply, and returns the updates that came before it."""
        self.socket.sendall(f"{request}\n".encode())
        updates = []
        while (line := self.input.readline().rstrip()).startswith(UPDATES):
            updates.append(line)
        assert line == expected, (request[:80], line)
        return updates


def print_client():
    return Client(f"print {token('teacher')}")


def page():
    """Each line's print, by its id."""
    lines = [message for message in print_client().greeting if message.startswith("line")]
    return {line.split()[1]: line.split("|")[1].strip() for line in lines}


def owners():
    """Each owner's name, by their line's id."""
    return dict(line.split()[1:] for line in print_client().greeting if line.startswith("owner"))


def clear_page(teacher):
    """Returns the id of the one line that's left."""
    for line_id, text in page().items():
        teacher.send(f"remove {line_id} | {text}")
    return line_id


def everyone_types_at_once(teacher, pupils):
    for number, pupil in enumerate(pupils):
        teacher.send(f"add {number}")
        pupil.send("bottom")

    def answer(pupil):
        for cell in "\u2800⠮\u2800⠉⠁⠸⠞" * 5:
            pupil.send(f"type {cell}")

    with ThreadPoolExecutor(len(pupils)) as pool:
        list(pool.map(answer, pupils))
    assert list(page().values()) == [f"{n}" + " the ca[456]t" * 5 for n in range(len(pupils))]


def one_word_fills_the_page(teacher, pupils):
    for cell, text in [("⣿", "[12345678]"), ("⠂", ",")]:
        line_id = clear_page(teacher)
        pupils[0].send("type " + cell * MAX_CELLS)
        pupils[0].send("type 1", "error page_full")
        pupils[0].send("previous")
        assert page() == {line_id: text * MAX_CELLS}


def largest_print_edits(teacher, pupils):
    def words(word):
        return " ".join([word] * 1_000)

    line_id = clear_page(teacher)
    teacher.send(f"add {words('ea' * 50)}", "error page_full")
    teacher.send(f"add {words('x' * 19)}")
    teacher.send(f"change {line_id} | {words('x' * 19)} | {words('y' * 19)}")
    assert page() == {line_id: words("y" * 19)}
    teacher.send(f"change {line_id} | {words('y' * 19)} | z")
    assert page() == {line_id: "z"}
    print_client().send("add " + "a" * (256 << 10), "bye request_too_long")


def edits_that_cant_fit(teacher, pupils):
    def seconds(command, word_count, expected):
        began = time.monotonic()
        teacher.send(f"{command} " + " ".join(["." * 100] * word_count), expected)
        return time.monotonic() - began

    clear_page(teacher)
    full_page = seconds("add", 195, "ok")

    # Spelling all 1,000 words takes five times as long. A second try allows for a busy machine.
    line_id = clear_page(teacher)
    for command in ["add", f"insert {line_id} |", f"change {line_id} | |"]:
        tries = (seconds(command, 1_000, "error page_full") for _ in range(2))
        assert any(refusal < 2.5 * full_page for refusal in tries), command
    assert page() == {line_id: ""}
    seconds("add", 195, "ok")


def everyone_has_lines(teacher, pupils):
    long_line = clear_page(teacher)
    teacher.send(f"add {' '.join(['x' * 17] * 1_000)}")
    for _ in range(5 * len(pupils)):
        teacher.send("add a")
    answers = list(page())[1:]

    # The largest request names the question's line tens of thousands of times.
    teacher.send(f"give {f'{long_line} ' * ((255 << 10) // (len(long_line) + 1))}| teacher")
    for number, name in enumerate(PUPILS):
        teacher.send(f"give {' '.join(answers[number::len(PUPILS)])} | {name}")
    teacher.send(f"change {long_line} | {' '.join(['x' * 17] * 1_000)} | {' '.join(['y' * 17] * 1_000)}")

    def answer(pupil):
        pupil.send("top")
        pupil.send("type 1", "error not_yours")
        pupil.send("mine")
        pupil.send("backspace")
        pupil.send("backspace", "error not_yours")

    with ThreadPoolExecutor(len(pupils)) as pool:
        list(pool.map(answer, pupils))
    assert list(page().values())[1:] == [""] * len(pupils) + ["a"] * 4 * len(pupils)
    assert list(owners().values()) == ["teacher"] + PUPILS * 5


def everyone_restores_at_once(teacher, pupils):
    """Each pupil has just erased their answer, in everyone_has_lines."""

    def restore(pupil):
        pupil.send("top")
        pupil.send("restore")
        pupil.send("restore", "error nothing_erased")

    with ThreadPoolExecutor(len(pupils)) as pool:
        list(pool.map(restore, pupils))
    assert list(page().values())[1:] == ["a"] * 5 * len(pupils)


def main():
    server = start_server()
    try:
        teacher = print_client()
        pupils = [Client(f"braille {token(name)} {n + 1}") for n, name in enumerate(PUPILS)]
        for lesson in [
            everyone_types_at_once,
            one_word_fills_the_page,
            edits_that_cant_fit,
            largest_print_edits,
            everyone_has_lines,
            everyone_restores_at_once,
        ]:
            began = time.monotonic()
            lesson(teacher, pupils)
            print(f"{lesson.__name__}: {time.monotonic() - began:.2f} s")

        confirmed = page(), owners()
        server.kill()
        server.wait()
        server = start_server()
        assert (page(), owners()) == confirmed
        server.terminate()
        assert server.wait(10) == 0
    finally:
        server.kill()


if __name__ == "__main__":
    main()
