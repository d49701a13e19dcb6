#!/usr/bin/env python3
# Runs the built program on tables several times the size of a full printed dictionary, and pastes
# a very long word into it. It prints how long each step took.
import fcntl
import itertools
import os
import pty
import select
import struct
import subprocess
import termios
import time

CONSONANTS = "ʾ b t th j ḥ kh d dh r z s sh ṣ ḍ ṭ ẓ ʿ gh f q k l m n h w y".split()
ROOTS = list(itertools.product(CONSONANTS, repeat=3))
SHAPES = [
    f"{start}1{first}{middle}{second}3"
    for start in ["", "ma", "mu", "ta", "ista"]
    for first in ["a", "i", "u", "ā"]
    for middle in ["2", "22"]
    for second in ["a", "i", "u", "ā", "ī", "ū"]
]


def tables():
    lines = ["[prefixes]", "wa | and | and", "bi | with | with", "al | the | the", "[suffixes]"]
    lines += [f"{ending} | case | case {ending}" for ending in ["u", "a", "i", "un", "an", "in"]]
    lines += ["hu | owner | his", "[kinds]", "noun | and? with? the? STEM case?"]
    lines += ["noun | and? with? STEM case? owner", "[patterns]"]
    lines += [f"{shape} | {shape} | noun | shape {shape}" for shape in SHAPES]
    for number, radicals in enumerate(ROOTS):
        root = "-".join(radicals)
        lines += ["[roots]", f"{root} | root{number}", "[words]"]
        lines += [f"{root} | {shape} | word:{root}:{shape}" for shape in SHAPES[::24]]
        lines += ["[irregular]", f"{'ā'.join(radicals)}ān | {root} | - | noun | odd:{root}"]
    return "\n".join(lines)


def step(name, keys, expected):
    began, output, unsent = time.monotonic(), b"", keys.encode()
    while expected.encode() not in output:
        readable, writable, _ = select.select([terminal], [terminal] if unsent else [], [], 30)
        assert readable or writable, f"{name}: {expected} wasn't shown, but {output[-2000:]}"
        if readable:
            output += os.read(terminal, 1 << 16)
        if writable:
            unsent = unsent[os.write(terminal, unsent[:1024]) :]
    print(f"{name}: {time.monotonic() - began:.3f} s")


with open("tables.txt", "w", encoding="utf-8") as file:
    file.write(tables())

terminal, inside = pty.openpty()
fcntl.ioctl(inside, termios.TIOCSWINSZ, struct.pack("HHHH", 24, 100, 0, 0))
program = subprocess.Popen(
    [os.environ["PROGRAM"], "tables.txt"],
    stdin=inside,
    stdout=inside,
    stderr=inside,
    env={**os.environ, "TERM": "xterm"},
)
try:
    step("start", "", "root0")
    step("seven keys", "wblktbn", "word:k-t-b:1a2a3")
    step("family", "\r", "Family of k-t-b")
    step("pattern", "\t", "Pattern 1a2a3")
    step("end of the page", "\x1b[F", "word:y-y-y:1a2a3")
    step("back to the family", "\x1b", "Family of k-t-b")
    step("back to the readings", "\x1b", "Esc clear")
    step("clear", "\x1b", "root0")
    step("irregular form", "yāyāyānu", "odd:y-y-y")
    step("long paste", "\x1b[200~" + "shaktb" * 50_000 + "\x1b[201~", "No readings")
    step("quit", "\x11", "\x1b[?1049l")
    assert program.wait(30) == 0
finally:
    program.kill()
