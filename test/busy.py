#!/usr/bin/env python3
"""Types on a real terminal while the built program is busy with a large plan."""
import os
import signal
import time

from harness import finish, packed_pitches, packed_plan, read_plan, start, write_plan

ESC = "\x1b"  # the plain byte, as an ordinary terminal sends it
CTRL_C = "\x03"
PITCHES = packed_pitches(end=900)


def pitches_moved_by(keys, seconds_apart):
    write_plan(packed_plan(PITCHES))
    program, keyboard = start(80, 24)
    for key in keys + CTRL_C:
        os.write(keyboard, key.encode())
        time.sleep(seconds_apart)

    assert finish(program, keyboard) == 130
    saved = read_plan()["layouts"][0]["pitches"]
    return sum((was["x"], was["y"]) != (now["x"], now["y"]) for was, now in zip(PITCHES, saved))


signal.alarm(300)
for keys, seconds_apart, expected in [
    (f"o{ESC}e\r", 0.5, 0),
    (f"o{ESC}\t\r", 0.5, 0),
    (f"s{ESC}a1", 0.1, 0),
    ("o\r", 0.1, 117),
]:
    moved = pitches_moved_by(keys, seconds_apart)
    assert moved == expected, f"{keys!r} moved {moved} pitches"
