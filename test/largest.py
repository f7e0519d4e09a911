#!/usr/bin/env python3
"""Runs $PROGRAM on the largest hole: 20 km, with an assay for every centimeter.

It runs with no picks and with a million, and then cuts those, and the whole hole, into bags. It also
checks that one changed byte at the end of the longest list stops a save.
"""
import fcntl
import os
import pty
import select
import struct
import subprocess
import termios
import time

DEPTH = 2_000_000


def write_table(name, column, step, value_at):
    with open(name, "w") as file:
        file.write(f"from,to,{column}\n")
        for top in range(0, DEPTH, step):
            file.write(f"{top / 100:.2f},{(top + step) / 100:.2f},{value_at(top)}\n")


# Each 10 cm has 9 cm at 1% and then 1 cm at 0%, so the whole hole is one stretch at 0.9%.
write_table("rocks.csv", "rock", 25, lambda top: f"Rock {top % 7}")
write_table("grades.csv", "cu", 1, lambda top: 0 if top % 10 == 9 else 1)
write_table("recovery.csv", "recovered", 100, lambda top: 1)

# Every other centimeter, deepest first, is the most picks that the hole can have.
with open("picks.csv", "w") as file:
    file.write("from,to\n")
    for top in reversed(range(0, DEPTH, 2)):
        file.write(f"{top / 100:.2f},{(top + 1) / 100:.2f}\n")


def type_and_wait(keyboard, keys, text):
    started, shown = time.monotonic(), b""
    os.write(keyboard, keys.encode())
    while text.encode() not in shown:
        assert select.select([keyboard], [], [], 60)[0], f"it didn't show {text}: {shown}"
        shown += os.read(keyboard, 65536)
    print(f"{time.monotonic() - started:.2f} s for {keys!r}")


def run(options, steps):
    """Each step is the keys to type and the text to wait for, or else a function. Then it quits."""
    keyboard, terminal = pty.openpty()
    fcntl.ioctl(terminal, termios.TIOCSWINSZ, struct.pack("4H", 24, 100, 0, 0))
    command = [os.environ["PROGRAM"], "rocks.csv", "grades.csv", "recovery.csv", *options]
    program = subprocess.Popen(command, stdin=terminal, stdout=terminal)
    os.close(terminal)
    try:
        for step in steps:
            if callable(step):
                step()
            else:
                type_and_wait(keyboard, *step)
        os.write(keyboard, b"q")
        try:
            while os.read(keyboard, 65536):
                pass
        except OSError:
            pass  # On Linux, this is how a read says that the program has closed the terminal.
        assert program.wait() == 0
    finally:
        program.kill()


run([], [
    ("", "#1 19999.99 m 0.900%"),
    ("n", "#1, waste run 0.01 m"),
    ("w0\rl0\r", "200,000 stretches"),
])

# Only what has changed is drawn, so a step that changes a few digits ends with Ctrl-L.
run(["--picks", "picks.csv"], [
    ("", "Composite: 1,000,000 picks, 10000.00 m sampled, 1.000% Cu, 42000.0 kg"),
    ("v", "Sampled m"),
    ("x\x0c", "Composite: 999,999 picks, 9999.99 m sampled, 1.000% Cu, 41999.9 kg"),
    ("\x1b[F\x0c", "19999.98"),
    ("s\r", "Saved"),
])

with open("picks.csv") as file:
    rows = file.read().splitlines()
assert len(rows) == 1_000_000 and rows[-1] == "19999.98,19999.99,0.01,1.000,0.0"

run(["--picks", "picks.csv", "--bag-length", "0.1"], [
    ("", "Composite: 999,999 picks"),
    ("s\r", "Saved 999,999 picks in 999,999 bags to picks.csv"),
])

with open("picks.csv") as file:
    assert file.read().splitlines() == rows


def change_last_mass():
    with open("picks.csv", "r+b") as file:
        file.seek(-2, os.SEEK_END)
        file.write(b"7")


run(["--picks", "picks.csv"], [
    ("", "Composite: 999,999 picks"),
    change_last_mass,
    ("s\r", "the file has changed, so save under another name (picks.csv)"),
])

with open("picks.csv") as file:
    assert file.read().splitlines() == rows[:-1] + ["19999.98,19999.99,0.01,1.000,0.7"]

run(["--bag-length", "0.1"], [
    ("", "#1 19999.99 m 0.900%"),
    ("csbags.csv\r", "Saved 1 pick in 200,000 bags to bags.csv"),
])

with open("bags.csv") as file:
    assert file.read().splitlines()[1:] == [
        f"{top / 100:.2f},{(top + 10) / 100:.2f},0.10,0.900,0.4" for top in range(0, DEPTH, 10)
    ]

run(["--picks", "bags.csv"], [("", "Composite: 1 pick, 20000.00 m sampled, 0.900% Cu, 84000.0 kg")])
