#!/usr/bin/env python3
# Runs the built program on tables several times the size of a full printed dictionary, and pastes
# a very long word into it, and then does the same with sound changes on every pattern. It prints
# how long each step took.
import fcntl
import itertools
import os
import pty
import select
import struct
import subprocess
import termios
import time

CONSONANTS = "ʾ b t th j ḥ kh d dh r z s sh ṣ ḍ ṭ ẓ ʿ gh f q k l m n h w y".split()
ROOTS = list(itertools.product(CONSONANTS, repeat=3))
SHAPES = [
    f"{start}1{first}{middle}{second}3"
    for start in ["", "ma", "mu", "ta", "ista"]
    for first in ["a", "i", "u", "ā"]
    for middle in ["2", "22"]
    for second in ["a", "i", "u", "ā", "ī", "ū"]
]


def tables():
    lines = ["[prefixes]", "wa | and | and", "bi | with | with", "al | the | the", "[suffixes]"]
    lines += [f"{ending} | case | case {ending}" for ending in ["u", "a", "i", "un", "an", "in"]]
    lines += ["hu | owner | his", "[kinds]", "noun | and? with? the? STEM case?"]
    lines += ["noun | and? with? STEM case? owner", "[patterns]"]
    lines += [f"{shape} | {shape} | noun | shape {shape}" for shape in SHAPES]
    for number, radicals in enumerate(ROOTS):
        root = "-".join(radicals)
        lines += ["[roots]", f"{root} | root{number}", "[words]"]
        lines += [f"{root} | {shape} | word:{root}:{shape}" for shape in SHAPES[::24]]
        lines += ["[irregular]", f"{'ā'.join(radicals)}ān | {root} | - | noun | odd:{root}"]
    lines += ["[keys]", "A | ā", "D | ḍ", "W | ō"]
    return "\n".join(lines)


def sound_changes():
    lines = ["[weak]"]
    for shape in SHAPES:
        lines += [
            f"1-w-3 | {shape} | {shape.replace('22', '2').replace('2', 'ō')} | noun",
            f"1-w-3 | {shape} | {shape.replace('22', '2').replace('2', 'ē')} | noun",
            f"1-2-2 | {shape} | {shape.replace('3', '')} | noun",
            f"w-2-3 | {shape} | {shape.replace('1', 'ō')} | noun",
            f"1-2-y | {shape} | {shape.replace('3', 'ē')} | noun",
        ]
    lines += ["[joins]", "hu | owner | hi | after i ī y"]
    lines += [f"al | the | a{sound} | before {sound}" for sound in CONSONANTS if sound != "l"]
    lines += [f"al | the | al | before {' '.join(CONSONANTS)}"]
    return "\n".join(lines)


def step(terminal, name, keys, expected):
    began, output, unsent = time.monotonic(), b"", keys.encode()
    while expected.encode() not in output:
        readable, writable, _ = select.select([terminal], [terminal] if unsent else [], [], 30)
        assert readable or writable, f"{name}: {expected} wasn't shown, but {output[-2000:]}"
        if readable:
            output += os.read(terminal, 1 << 16)
        if writable:
            unsent = unsent[os.write(terminal, unsent[:1024]) :]
    print(f"{name}: {time.monotonic() - began:.3f} s")


def run(text, first_steps):
    with open("tables.txt", "w", encoding="utf-8") as file:
        file.write(text)

    terminal, inside = pty.openpty()
    fcntl.ioctl(inside, termios.TIOCSWINSZ, struct.pack("HHHH", 24, 100, 0, 0))
    program = subprocess.Popen(
        [os.environ["PROGRAM"], "tables.txt"],
        stdin=inside,
        stdout=inside,
        stderr=inside,
        env={**os.environ, "TERM": "xterm"},
    )
    try:
        step(terminal, "start", "", "root0")
        for name, keys, expected in first_steps + STEPS:
            step(terminal, name, keys, expected)
        assert program.wait(30) == 0
    finally:
        program.kill()


STEPS = [
    ("seven keys", "wblktbn", "word:k-t-b:1a2a3"),
    ("family", "\r", "Family of k-t-b"),
    ("pattern", "\t", "Pattern 1a2a3"),
    ("end of the page", "\x1b[F", "word:y-y-y:1a2a3"),
    ("back to the family", "\x1b", "Family of k-t-b"),
    ("back to the readings", "\x1b", "Esc clear"),
    ("clear", "\x1b", "root0"),
    ("irregular form", "yāyāyānu", "odd:y-y-y"),
    ("long paste", "\x1b[200~" + "shaktb" * 50_000 + "\x1b[201~", "No readings"),
    ("clear", "\x1b", "root0"),
    ("printed capitals", "Wa-Al-Darasu", "word:d-r-s:1a2a3"),
    ("clear", "\x1b", "root0"),
    ("dictionary words both ways", "Drs", "or drs"),
    ("clear", "\x1b", "root0"),
    ("long paste with capitals", "\x1b[200~" + "Al-Drs " * 50_000 + "\x1b[201~", "No readings"),
    ("quit", "\x11", "\x1b[?1049l"),
]
CHANGED_STEPS = [
    ("weak stem and join", "wbqqēln", "word:q-w-l:1a2a3"),
    ("clear", "\x1b", "root0"),
]

run(tables(), [])
print("with sound changes")
run(f"{tables()}\n{sound_changes()}", CHANGED_STEPS)
