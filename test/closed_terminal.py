#!/usr/bin/env python3
"""Closes a real terminal on changes that can't be saved, with the plan in another folder."""
import json
import os
import pty
import shlex
import signal
import time
from pathlib import Path

from harness import PROGRAM, read_until


def lose_the_terminal(folder, under_a_shell):
    folder.mkdir()
    plan = folder / "club.json"
    os.symlink("nowhere", folder / "club.json.unsaved-1")
    (folder / "club.json.unsaved-2").mkdir()
    command = [PROGRAM, str(plan)]

    pid, keyboard = pty.fork()
    if pid == 0:
        os.chdir("elsewhere")
        words = ["bash", "--norc", "+o", "history"] if under_a_shell else command
        os.execvp(words[0], words)

    # A shell passes the hangup on, so under one the program hears of it more than once.
    if under_a_shell:
        os.write(keyboard, shlex.join(command).encode() + b"\r")

    read_until(keyboard, b"Turf bill")
    while not plan.exists():
        time.sleep(0.01)

    plan.write_text("someone else's")
    os.write(keyboard, b"n")
    read_until(keyboard, b"Not saved")
    os.close(keyboard)
    os.waitpid(pid, 0)

    rescued = folder / "club.json.unsaved-3"
    deadline = time.monotonic() + 20
    while not rescued.exists():
        assert time.monotonic() < deadline, f"the work was lost: {os.listdir(folder)}"
        time.sleep(0.01)

    assert len(json.loads(rescued.read_text())["layouts"]) == 2
    assert plan.read_text() == "someone else's" and not (folder / "nowhere").exists()

    # Nothing else is left, beside the plan or in the working folder.
    expected = ["club.json"] + [f"club.json.unsaved-{number}" for number in (1, 2, 3)]
    assert sorted(os.listdir(folder)) == expected and not os.listdir("elsewhere")


signal.alarm(120)
os.mkdir("elsewhere")
lose_the_terminal(Path("alone").absolute(), under_a_shell=False)
lose_the_terminal(Path("shell").absolute(), under_a_shell=True)
