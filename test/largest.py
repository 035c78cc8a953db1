#!/usr/bin/env python3
"""Takes the largest field, filled twice over with pitches, through the built program."""
import os
import signal
import subprocess
import time

from harness import (
    PROGRAM, SIDE, finish, packed_pitches, packed_plan, read_plan, read_until, start, write_plan,
)

SCREEN = (160, 50)
ESC = b"\x1b[27u"  # A bare Esc with a letter straight after it would be read as Alt.


def largest_plan():
    saturday_first = sorted(packed_pitches(end=780), key=lambda pitch: pitch["bookings"][0]["day"])
    return {
        **packed_plan(saturday_first),
        "rates": {"outlook_seasons": 10},
        "posts": {"a": {"x": -2000, "y": -2000}, "b": {"x": 2000, "y": -2000}},
        "ground": [{"count": 5, "square": {"grass": run % 31}} for run in range(SIDE * SIDE // 5)],
    }


def report(name="club.json"):
    return subprocess.check_output([PROGRAM, name, "--print"], encoding="utf-8")


def bill():
    row = next(line for line in report().splitlines() if line.endswith("cheapest"))
    return float(row.split()[-2].replace(",", ""))


def shifting_bills():
    page = subprocess.check_output([PROGRAM, "club.json", "--outlook"], encoding="utf-8")
    rows = page.split("Shifting\n--------\n")[1].split("Total")[0].splitlines()[1:]
    return [float(row.split()[5].replace(",", "")) for row in rows]


def type_keys(keys):
    program, keyboard = start(*SCREEN)
    os.write(keyboard, keys)
    assert finish(program, keyboard) == 0


def stop_while_busy_with_unsaved_work():
    program, keyboard = start(*SCREEN)
    with open("club.json", "a") as file:
        file.write(" ")

    os.write(keyboard, b"n")
    read_until(keyboard, b"Not saved")
    os.write(keyboard, b"s11111")  # Each of these keys searches every pitch again.
    time.sleep(0.5)
    program.terminate()
    assert finish(program, keyboard) == -signal.SIGTERM
    assert "Layout 2" in report("club.json.unsaved-1")


def carry_bookings_to_every_pitch():
    plan = read_plan()
    saturday = [
        {**pitch, "name": "Cup"}
        for pitch in plan["layouts"][0]["pitches"]
        if pitch["name"].startswith("saturday")
    ]
    bookings = [{"day": "monday", "start": 600, "end": 780}]
    plan["layouts"] = [{"name": "New times", "pitches": [{**saturday[0], "bookings": bookings}]}]
    plan["layouts"] += [{"name": "Old times", "pitches": saturday}] * 3
    write_plan(plan)

    type_keys(b"bq")
    rebooked = [{**pitch, "bookings": bookings} for pitch in saturday]
    assert [layout["pitches"] for layout in read_plan()["layouts"][1:]] == [rebooked] * 3


signal.alarm(300)
write_plan(largest_plan())
before = bill()
type_keys(b"s1" + ESC + b"q")
assert 0 < bill() < before

bills = shifting_bills()
type_keys(b"o\rq")
assert len(bills) == 10 and bill() == bills[0]

stop_while_busy_with_unsaved_work()

type_keys(b"lj\rza1\r\rp" + ESC + b"dbLJ5" + ESC + b"c\rEyq")
assert report().startswith("Turf costs for season 2")

carry_bookings_to_every_pitch()
