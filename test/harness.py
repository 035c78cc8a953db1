"""What the scripts share: the largest plan, and the built program on a real terminal."""
import fcntl
import json
import os
import pty
import struct
import subprocess
import termios

PROGRAM = os.environ["PROGRAM"]
SIDE = 1000


def packed_pitches(end):
    """Fills the largest field twice over, with games from 10:00 until the minute `end`."""
    return [
        {
            "name": f"{day} {x} {y}", "length": 100, "width": 64, "x": x, "y": y,
            "bookings": [{"day": day, "start": 600, "end": end}],
        }
        for x in range(5, SIDE - 105, 110)
        for y in range(5, SIDE - 69, 74)
        for day in ["saturday", "sunday"]
    ]


def packed_plan(pitches):
    """Puts the pitches on the largest field, with no damage."""
    return {
        "season": 1,
        "rates": {},
        "posts": {"a": {"x": 0, "y": 0}, "b": {"x": 180, "y": 0}},
        "current": 0,
        "layouts": [{"name": "Packed", "pitches": pitches}],
        "width": SIDE,
        "height": SIDE,
        "ground": [{"count": SIDE * SIDE, "square": {"grass": 0}}],
    }


def write_plan(plan):
    with open("club.json", "w") as file:
        json.dump(plan, file)


def read_plan():
    with open("club.json") as file:
        return json.load(file)


def read_until(keyboard, text):
    screen = b""
    while text not in screen:
        screen += os.read(keyboard, 4096)


def start(columns, rows):
    """Opens club.json, and waits for the first screen."""
    keyboard, terminal = pty.openpty()
    fcntl.ioctl(terminal, termios.TIOCSWINSZ, struct.pack("4H", rows, columns, 0, 0))
    program = subprocess.Popen([PROGRAM, "club.json"], stdin=terminal, stdout=terminal)
    os.close(terminal)
    read_until(keyboard, b"Turf bill")
    return program, keyboard


def finish(program, keyboard):
    """Returns the exit code. The program can't end while its terminal's buffer is full."""
    try:
        while os.read(keyboard, 4096):
            pass
    except OSError:
        pass  # The program has closed its terminal.

    return program.wait()
