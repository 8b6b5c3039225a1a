"""Runs the built program with a --start, and checks its refusal or solves its sheet."""
import os, re, subprocess, time

from .faces import DIGITS, clock

# The times that no puzzle of a level has as its answer, as README.md lists them. They were worked
# out by a separate exhaustive search.
IMPOSSIBLE = {
    "easy": "10:00-18:32 18:35 18:38 18:39 18:50-18:52 18:55 "
            + " ".join(f"{hour:02}:22 {hour:02}:28" for hour in range(24)),
    "medium": "10:00-17:11 17:19-17:22",
    "hard": "10:00-12:31 12:40 13:19 13:29 13:30",
}

# A face is a number, with a bit for each bar in the order that they're drawn.
FACES = [int("".join("01"[letter in DIGITS[int(digit)]]
                     for digit in clock(minute).replace(":", "") for letter in "abcdefg"), 2)
         for minute in range(1440)]


def is_impossible(start, level):
    return any(times[:5] <= start <= times[-5:] for times in IMPOSSIBLE[level].split())


def answers(sheet):
    rows, elapsed, working = [], 0, 0
    for row in sheet.split('<g class="row"')[1:]:
        elapsed += int(re.search(r">(\d+) minutes<", row)[1]) if rows else 0
        paints = re.findall(r"class='(glowing|dark)'", row)
        glowing = int("".join("01"[paint == "glowing"] for paint in paints), 2)
        rows.append((elapsed, glowing))
        working |= glowing
    return [clock(start) for start in range(1440)
            if all(FACES[(start + elapsed) % 1440] & working == seen for elapsed, seen in rows)]


def check(start, level, seed):
    """Returns how many seconds the program took."""
    command = [os.environ["PROGRAM"], "--start", start, "--level", level, "--seed", str(seed)]
    began = time.monotonic()
    # It takes about a second at most. The limit leaves room for a slow or busy machine.
    run = subprocess.run(command, capture_output=True, text=True, timeout=30)
    took = time.monotonic() - began
    if is_impossible(start, level):
        assert run.returncode == 2 and run.stdout == "" and "--start" in run.stderr, command
        possible = [other for other in IMPOSSIBLE if not is_impossible(start, other)]
        assert re.findall(r"--level (\w+)", run.stderr) == possible, command
    else:
        assert run.returncode == 0 and answers(run.stdout) == [start], command
    return took
