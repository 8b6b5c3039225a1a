#!/usr/bin/env python3
"""Tries --start with all 1,440 times at each level, which takes a few minutes. After `stet build`,
run it as `PROGRAM=tmp/main slow/every_start.py [SEED]`."""
import pathlib, sys
from concurrent.futures import ThreadPoolExecutor

sys.dont_write_bytecode = True
sys.path.insert(0, str(pathlib.Path(__file__).parent.parent / "test"))
from support.faces import clock
from support.starts import IMPOSSIBLE, check

seed = sys.argv[1] if len(sys.argv) > 1 else 7
starts = [clock(minute) for minute in range(1440)]
with ThreadPoolExecutor(4) as pool:
    for level in IMPOSSIBLE:
        runs = sorted(zip(pool.map(lambda start: check(start, level, seed), starts), starts))
        (usual, _), (longest, slowest) = runs[len(runs) // 2], runs[-1]
        print(f"{level}: usually {usual:.2f} s, and at most {longest:.2f} s, for {slowest}")
