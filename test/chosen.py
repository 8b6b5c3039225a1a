#!/usr/bin/env python3
"""Gives the built program the starts that are hardest to find a puzzle for, or to rule out, and
solves what it prints. slow/every_start.py does the same for every time."""
import sys

sys.dont_write_bytecode = True
from support.starts import check

HARDEST = {
    "easy": "00:26 08:20 13:30 18:32 18:33 20:20 23:28",
    "medium": "01:20 17:11 17:12 17:22 17:25 17:26 17:28 19:30 20:20 21:22",
    "hard": "12:31 12:32 13:19 13:26 13:28 13:29 13:30 17:22",
}

for level, starts in HARDEST.items():
    for start in starts.split():
        check(start, level, 7)
