#!/usr/bin/env python3
"""Has Chromium print some booklets on A4 and Letter, and counts the sheets. Then it reads their
pages as browser.py does, but from a photocopy, in which every pixel is black or white. It does both
in the fonts that the pages ask for, and again in wide ones that stand in for them."""
import itertools, os, pathlib, re, subprocess, sys

sys.dont_write_bytecode = True
from support import chromium
from support.faces import lit
from support.reading import check_key, check_texts, legend_samples, solve, texts

# These have the most hints, the longest key, and the longest seed and level.
BOOKLETS = [f"24 --seed {2 ** 64 - 1000} --level easy", "2 --seed 178 --level hard",
            f"1 --seed {2 ** 64 - 1} --level medium"]


def make(options):
    """Returns the puzzles that are listed, the puzzle booklet and the key booklet."""
    command = [os.environ["PROGRAM"], "--booklet", *options.split(), "--out", "booklet.html"]
    listed = subprocess.check_output(command, text=True)
    puzzles = pathlib.Path("booklet.html").read_text()
    assert subprocess.check_output([*command, "--key"], text=True) == listed
    *lines, last = listed.splitlines()
    assert last == f"next booklet: --seed {(int(lines[-1].split()[-1]) + 1) % 2 ** 64}", last
    return lines, puzzles, pathlib.Path("booklet.html").read_text()


def check_sheets(browser, booklet, count):
    """A page that overflowed, or a blank one, would add a sheet."""
    for paper, size in chromium.PAPERS.items():
        source = booklet.replace("</head>", f"<style>@page {{ size: {paper} }}</style></head>")
        printed = browser.print_to_pdf("print.html", source)
        sizes = chromium.sheet_sizes(printed)
        assert sizes == [size] * count, f"{count} pages on {paper} take sheets of {sizes}"
        assert b"/Subtype /Image" not in printed, "something is printed as a bitmap"


def pictures(booklet):
    """Each page as an SVG file of its own, on white, with the booklet's style and stripes."""
    shared = "".join(re.findall(r"<style>.*?</style>|<linearGradient.*?</linearGradient>", booklet, re.S))
    pages = re.findall(r'<section><svg viewBox="0 0 (\d+) (\d+)">(.*?)</svg>', booklet, re.S)
    return [f'<svg xmlns="http://www.w3.org/2000/svg" width="{width}" height="{height}">{shared}'
            f'<rect width="100%" height="100%" fill="#fff"/>{body}</svg>'
            for width, height, body in pages]


def is_solid_black(bar):
    is_solid = bar.center == [0, 0, 0, 255] and bar.ink > 0.7
    assert is_solid or bar.ink == 0, "a bar is neither solid black nor faint"
    return is_solid


def legend_by_ink(key):
    """Returns a function that says what a bar means, by the sample that has as much ink."""
    inks = {"unlit": 0} | {meaning: sample.ink for meaning, sample in legend_samples(key).items()}
    for a, b in itertools.combinations(inks, 2):
        assert abs(inks[a] - inks[b]) > 0.1, f"{a} and {b} look alike: {inks}"

    return lambda bar: min(inks, key=lambda meaning: abs(inks[meaning] - bar.ink))


def allowed_minutes(rows, working):
    def minute_digits(spots):
        return {spot for spot in spots if spot[0] >= 2}

    return [minute for minute in range(60)
            if all(minute_digits(row.glowing) == minute_digits(lit(minute + row.elapsed) & working)
                   for row in rows)]


def rollovers(start, elapsed):
    return sum((start + tick) % 60 == 0 for tick in range(1, elapsed + 1))


def check_hints(hints, number, start, rows, working):
    [label] = texts(hints, f"{number}$")
    row = sorted((text for text in hints.texts if abs(text.y - label.y) < 8), key=lambda t: t.x)
    allowed = allowed_minutes(rows, working)
    minutes = ", ".join(f":{minute:02}" for minute in allowed)
    look, count = next((look, rollovers(start, seen.elapsed)) for look, seen in enumerate(rows, 1)
                       if len({rollovers(minute, seen.elapsed) for minute in allowed}) > 1)
    changed = {0: "not changed", 1: "changed once", 2: "changed twice"}.get(count, f"changed {count} times")
    assert [text.words for text in row[1:]] == [
        f"Try {minutes}.", f"By look {look}, the hour has {changed}."]


def read_booklet(listed, sheets, hints, keys):
    for page in [*sheets, hints, *keys]:
        check_texts(page)
        assert page.is_grey and page.ink < 0.1 and page.banner_ink < 0.1, "a page is colored or dark"

    starts, half_hours = [], []
    for line, sheet, key in zip(listed, sheets, keys, strict=True):
        number, level, _, seed = line.split()
        assert texts(sheet, f"Puzzle {number} · seed {seed} · {level}$")
        assert texts(key, f"Key {number} · seed {seed} · {level}$")
        start, rows, working = solve(sheet, is_solid_black)
        check_key(key, start, rows, working, is_solid_black, legend_by_ink(key))
        check_hints(hints, number, start, rows, working)
        starts.append(start)
        half_hours.append((start + 30) % 60 in allowed_minutes(rows, working))

    assert len(set(starts)) == len(starts), "an answer is repeated"
    assert (True, True) not in zip(half_hours, half_hours[1:]), "half-hour puzzles are neighbours"
    firsts, seconds = texts(hints, "Try :"), texts(hints, "By look")
    assert max(t.right for t in firsts) + 20 < min(t.left for t in seconds), "can't cover a column"


def check(browser, booklets):
    for options, (listed, puzzles, keys) in booklets.items():
        print(f"printing --booklet {options}, in {browser.fonts}", file=sys.stderr)
        count = int(options.split()[0])
        check_sheets(browser, puzzles, count + 1)
        check_sheets(browser, keys, count)
        pages = browser.render(pictures(puzzles) + pictures(keys))
        read_booklet(listed, pages[:count], pages[count], pages[count + 1:])


def main():
    installed = chromium.find_or_skip()
    booklets = {options: make(options) for options in BOOKLETS}
    installed.in_each_font(lambda browser: check(browser, booklets))


main()
