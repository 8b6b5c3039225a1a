#!/usr/bin/env python3
"""Gives the built program the starts that are hardest to find a puzzle for, or to rule out, and
solves what it prints. slow/every_start.py does the same for every time."""
import os, re, subprocess, sys, time

sys.dont_write_bytecode = True
from browser import DIGITS, clock

# The times that no puzzle of a level has as its answer, as README.md lists them. They were worked
# out by a separate exhaustive search.
IMPOSSIBLE = {
    "easy": "10:00-18:32 18:35 18:38 18:39 18:50-18:52 18:55 "
            + " ".join(f"{hour:02}:22 {hour:02}:28" for hour in range(24)),
    "medium": "10:00-17:11 17:19-17:22",
    "hard": "10:00-12:31 12:40 13:19 13:29 13:30",
}

HARDEST = {
    "easy": "00:26 08:20 13:30 18:32 18:33 20:20 23:28",
    "medium": "01:20 17:11 17:12 17:22 17:25 17:26 17:28 19:30 20:20 21:22",
    "hard": "12:31 12:32 13:19 13:26 13:28 13:29 13:30 17:22",
}

# A face is a number, with a bit for each bar in the order that they're drawn.
FACES = [int("".join("01"[letter in DIGITS[int(digit)]]
                     for digit in clock(minute).replace(":", "") for letter in "abcdefg"), 2)
         for minute in range(1440)]


def is_impossible(start, level):
    return any(times[:5] <= start <= times[-5:] for times in IMPOSSIBLE[level].split())


def answers(sheet):
    rows, elapsed, working = [], 0, 0
    for row in sheet.split('<g class="row"')[1:]:
        elapsed += int(re.search(r">(\d+) minutes<", row)[1]) if rows else 0
        looks = re.findall(r"class='(glowing|dark)'", row)
        glowing = int("".join("01"[look == "glowing"] for look in looks), 2)
        rows.append((elapsed, glowing))
        working |= glowing
    return [clock(start) for start in range(1440)
            if all(FACES[(start + elapsed) % 1440] & working == seen for elapsed, seen in rows)]


def check(start, level, seed):
    """Returns how many seconds the program took."""
    command = [os.environ["PROGRAM"], "--start", start, "--level", level, "--seed", str(seed)]
    began = time.monotonic()
    # It takes about a second at most. The limit leaves room for a slow or busy machine.
    run = subprocess.run(command, capture_output=True, text=True, timeout=30)
    took = time.monotonic() - began
    if is_impossible(start, level):
        assert run.returncode == 2 and run.stdout == "" and "--start" in run.stderr, command
        possible = [other for other in IMPOSSIBLE if not is_impossible(start, other)]
        assert re.findall(r"--level (\w+)", run.stderr) == possible, command
    else:
        assert run.returncode == 0 and answers(run.stdout) == [start], command
    return took


if __name__ == "__main__":
    for level, starts in HARDEST.items():
        for start in starts.split():
            check(start, level, 7)
