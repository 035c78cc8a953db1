#!/usr/bin/env python3
"""Types on a real terminal while the built program is busy with a large plan."""
import fcntl
import json
import os
import pty
import signal
import struct
import subprocess
import termios
import time

PROGRAM = os.environ["PROGRAM"]
ESC = "\x1b"  # the plain byte, as an ordinary terminal sends it
CTRL_C = "\x03"
PITCHES = [
    {
        "name": f"{day} {x} {y}", "length": 100, "width": 64, "x": x, "y": y,
        "bookings": [{"day": day, "start": 600, "end": 900}],
    }
    for x in range(5, 895, 110)
    for y in range(5, 931, 74)
    for day in ["saturday", "sunday"]
]


def write_plan():
    plan = {
        "season": 1,
        "rates": {},
        "posts": {"a": {"x": 0, "y": 0}, "b": {"x": 180, "y": 0}},
        "current": 0,
        "layouts": [{"name": "Packed", "pitches": PITCHES}],
        "width": 1000,
        "height": 1000,
        "ground": [{"count": 1000 * 1000, "square": {"grass": 0}}],
    }
    with open("club.json", "w") as file:
        json.dump(plan, file)


def pitches_moved_by(keys, seconds_apart):
    write_plan()
    keyboard, terminal = pty.openpty()
    fcntl.ioctl(terminal, termios.TIOCSWINSZ, struct.pack("4H", 24, 80, 0, 0))
    program = subprocess.Popen([PROGRAM, "club.json"], stdin=terminal, stdout=terminal)
    os.close(terminal)
    screen = b""
    while b"Turf bill" not in screen:
        screen += os.read(keyboard, 4096)

    for key in keys + CTRL_C:
        os.write(keyboard, key.encode())
        time.sleep(seconds_apart)

    try:
        while os.read(keyboard, 4096):
            pass
    except OSError:
        pass  # The program has closed its terminal.

    assert program.wait() == 130
    with open("club.json") as file:
        saved = json.load(file)["layouts"][0]["pitches"]

    return sum((was["x"], was["y"]) != (now["x"], now["y"]) for was, now in zip(PITCHES, saved))


signal.alarm(300)
for keys, seconds_apart, expected in [
    (f"o{ESC}e\r", 0.5, 0),
    (f"o{ESC}\t\r", 0.5, 0),
    (f"s{ESC}a1", 0.1, 0),
    ("o\r", 0.1, 117),
]:
    moved = pitches_moved_by(keys, seconds_apart)
    assert moved == expected, f"{keys!r} moved {moved} pitches"
