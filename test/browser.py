#!/usr/bin/env python3
"""Has Chromium draw some puzzles and their keys, and reads them as a person would: by where things
land and what color the pixels are. It solves each sheet, and reads its key by the key's legend.
It does that in the fonts that the pages ask for, and again in wide ones that stand in for them."""
import itertools, os, subprocess, sys

sys.dont_write_bytecode = True
from support import chromium
from support.reading import check_key, check_texts, contrast, legend_samples, solve

# These pass midnight, have four minutes to try, roll over four times, have the longest caption, and
# have a wait of three digits. The last has a chosen start, which makes that caption longer still.
PUZZLES = [(0, "easy"), (120, "medium"), (11, "hard"), (2 ** 64 - 1, "medium"), (1, "hard"),
           (2 ** 64 - 1, "medium", "--start", "04:17")]


def shines(bar):
    shine = contrast(bar.center, [0, 0, 0, 255])
    assert shine > 7 or shine < 2.5, "a bar is neither glowing nor dark"
    return shine > 7


def legend_by_color(key):
    """Returns a function that says what a bar means, by the sample that has its color."""
    samples = legend_samples(key)
    for meaning, sample in samples.items():
        assert contrast(sample.darkest, key.paper) > 2, f"can't see the sample for {meaning}"
    for a, b in itertools.combinations(samples.values(), 2):
        assert contrast(a.center, b.center) > 3, "two of the legend's samples look alike"

    def meaning_of(bar):
        for meaning, sample in samples.items():
            if bar.center == sample.center:
                return meaning
        assert contrast(bar.center, key.paper) < 1.5, "a bar's color isn't in the legend"
        return "unlit"

    return meaning_of


def read_pages(browser, sources):
    pages = browser.render(sources)
    for (seed, level, *_), sheet, key in zip(PUZZLES, pages[::2], pages[1::2], strict=True):
        print(f"reading seed {seed}, {level}, in {browser.fonts}", file=sys.stderr)
        check_texts(sheet)
        check_texts(key)
        check_key(key, *solve(sheet, shines), shines, legend_by_color(key))


def main():
    installed = chromium.find_or_skip()
    commands = [[os.environ["PROGRAM"], "--seed", str(seed), "--level", level, *start, *key]
                for seed, level, *start in PUZZLES for key in ([], ["--key"])]
    sources = [subprocess.check_output(command).decode() for command in commands]
    installed.in_each_font(lambda browser: read_pages(browser, sources))


main()
