#!/usr/bin/env python3
"""Has Chromium print a single puzzle and a key of every shape, on A4 and Letter. Each has to be whole
on one upright sheet, and as large as fits there."""
import itertools, os, pathlib, re, subprocess, sys, zlib

sys.dont_write_bytecode = True
from support import chromium

# A page's height depends only on its number of glimpses, and a key's on its minutes to try too.
PAGES = {
    (3, 0): "--seed 0 --level easy",
    (3, 2): "--seed 0 --level easy --key",
    (3, 3): "--seed 127 --level easy --key",
    (3, 4): "--seed 1278 --level easy --key",
    (4, 0): "--seed 178 --level hard",
    (4, 2): "--start 04:17 --seed 7 --key",
    (4, 3): "--seed 8 --level hard --key",
    (4, 4): "--seed 178 --level hard --key",
}

# Chromium's own, and the half inch that some other browsers leave.
MARGINS = ["", "margin: 0.5in"]


def check_whole(printed, width, height):
    """Chromium clips a sheet to its margins, places the picture, and begins with its background."""
    [number] = re.findall(rb"/Contents (\d+) 0 R", printed)
    stream = re.search(rb"\n%b 0 obj.*?stream\n(.*?)\nendstream" % number, printed, re.S)[1]
    start = re.match(r".* cm\nq\n(.*) re\nW\* n\nq\n(.*) cm\n.* rg\n.* gs\n(.*) re\nf\n",
                     zlib.decompress(stream).decode("latin-1"))
    assert start, "can't find the picture on the sheet"
    clip, placing, background = ([float(word) for word in part.split()] for part in start.groups())
    assert background == [0, 0, width, height], background

    # These are in dots, at 300 to the inch. Chromium lays a page out in pixels of about 3 dots.
    (left, top, room_across, room_down), (across, _, _, down, x, y) = clip, placing
    right, bottom = x + width * across, y + height * down
    assert min(x - left, y - top, left + room_across - right, top + room_down - bottom) > -3, "cut off"
    assert abs(across / down - 1) < 0.001, "stretched"
    assert max(width * across / room_across, height * down / room_down) > 0.99, "needlessly small"


def check(browser, source, paper, margin):
    styled = source.replace("</style>", f"@page {{ size: {paper}; {margin} }}</style>")
    printed = browser.print_to_pdf("print.svg", styled)
    sizes = chromium.sheet_sizes(printed)
    assert sizes == [chromium.PAPERS[paper]], f"it takes sheets of {sizes}"
    check_whole(printed, *map(int, re.search(r'viewBox="0 0 (\d+) (\d+)"', source).groups()))


def main():
    browser = chromium.find_or_skip()
    for shape, options in PAGES.items():
        subprocess.check_call([os.environ["PROGRAM"], *options.split(), "--out", "page.svg"])
        source = pathlib.Path("page.svg").read_text()
        assert (source.count('<g class="row"'), source.count(">H:")) == shape, options
        for paper, margin in itertools.product(chromium.PAPERS, MARGINS):
            print(f"printing {options}, on {paper} {margin}", file=sys.stderr)
            check(browser, source, paper, margin)


main()
