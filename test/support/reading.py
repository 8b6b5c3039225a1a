"""Reads a page that Chromium has drawn as a person would, by where things land and how they look.
A screen and a photocopy look different, so the caller supplies `is_glowing`, which judges a bar of
a sign, and `meaning_of`, which judges a bar of a key by that key's legend."""
import itertools, re
from types import SimpleNamespace

from .faces import DIGITS, SPOTS, clock, lit


def contrast(*colors):
    """WCAG's ratio, from 1 for colors that are equally bright to 21 for black and white."""
    def brightness(color):
        assert color[3] == 255, "something is off the page"
        levels = [c / 3294.6 if c <= 10 else ((c / 255 + 0.055) / 1.055) ** 2.4 for c in color]
        return 0.2126 * levels[0] + 0.7152 * levels[1] + 0.0722 * levels[2] + 0.05

    return max(map(brightness, colors)) / min(map(brightness, colors))


def texts(page, pattern):
    return sorted((text for text in page.texts if re.match(pattern, text.words)), key=lambda t: t.y)


def read_digits(bars, count):
    """Names each bar of a row of digits by its digit and its letter, going by position alone."""
    assert len(bars) == 7 * count, f"{len(bars)} bars for {count} digits"
    bars, named = sorted(bars, key=lambda bar: bar.x), {}
    for digit in range(count):
        down = sorted(bars[digit * 7:digit * 7 + 7], key=lambda bar: bar.y)
        for level in (slice(1, 3), slice(4, 6)):
            down[level] = sorted(down[level], key=lambda bar: bar.x)
        named.update({(digit, letter): bar for letter, bar in zip("afbgecd", down)})
    return named


def read_rows(page, is_glowing):
    rows, elapsed = [], 0
    for label in texts(page, r"First$|\d+ minutes$"):
        elapsed += 0 if label.words == "First" else int(label.words.split()[0])
        bars = [bar for bar in page.bars if abs(bar.y - label.y) < 55]
        sign = read_digits([bar for bar in bars if bar.x < 500], 4)
        beside = read_digits([bar for bar in bars if bar.x >= 500], 4)
        glowing = {spot for spot in SPOTS if is_glowing(sign[spot])}
        rows.append(SimpleNamespace(y=label.y, elapsed=elapsed, glowing=glowing, beside=beside))
    return rows


def apart(a, b):
    return a.right <= b.left or b.right <= a.left or a.bottom <= b.top or b.bottom <= a.top


def inside(a, b):
    return b.left <= a.left and a.right <= b.right and b.top <= a.top and a.bottom <= b.bottom


def check_texts(page):
    cut_off = [text.words for text in page.texts if not inside(text, page.edges)]
    assert not cut_off, f"these run off the page: {cut_off}"
    for text in page.texts:
        assert contrast(text.darkest, text.brightest) > 3, f"can't read {text.words!r}"
        for shape in page.bars + page.boxes:
            assert apart(text, shape) or inside(text, shape), f"{text.words!r} runs into a drawing"
    for a, b in itertools.combinations(page.texts, 2):
        assert apart(a, b), f"{a.words!r} runs into {b.words!r}"


def solve(sheet, is_glowing):
    [label] = texts(sheet, "Its digits")
    chart = read_digits([bar for bar in sheet.bars if abs(bar.y - label.y) < 35], 10)
    for (digit, letter), bar in chart.items():
        assert (contrast(bar.center, sheet.paper) > 3) == (letter in DIGITS[digit]), "wrong chart"

    rows = read_rows(sheet, is_glowing)
    working = set().union(*(row.glowing for row in rows))
    starts = [start for start in range(1440)
              if all(row.glowing == lit(start + row.elapsed) & working for row in rows)]
    assert len(starts) == 1, f"{len(starts)} starts fit the sheet"
    return starts[0], rows, working


def legend_samples(key):
    """The sample bar that's beside each meaning in the key's legend."""
    samples = {}
    for meaning in ("Dead", "Working", "Can’t tell"):
        [words] = texts(key, meaning + ":")
        [samples[meaning]] = [bar for bar in key.bars if abs(bar.y - words.y) < 8 and bar.x < words.x]
    return samples


def check_key(key, start, sheet_rows, working, is_glowing, meaning_of):
    assert texts(key, f"The first look was at {clock(start)}."), "wrong answer"
    rows = read_rows(key, is_glowing)
    assert [(r.elapsed, r.glowing) for r in rows] == [(r.elapsed, r.glowing) for r in sheet_rows]

    called_for = set()
    for row, time in zip(rows, texts(key, r"\d\d:\d\d$"), strict=True):
        assert time.words == clock(start + row.elapsed) and abs(time.y - row.y) < 55
        called_for |= (reading := lit(start + row.elapsed))
        for spot in SPOTS:
            expected = "Working" if spot in row.glowing else "Dead" if spot in reading else "unlit"
            assert meaning_of(row.beside[spot]) == expected, (time.words, spot, expected)

    [heading] = texts(key, "What the pictures prove")
    chart = read_digits([bar for bar in key.bars if bar.y > heading.y and bar.x >= 500], 4)
    for spot in SPOTS:
        expected = ("Working" if spot in working
                    else "Dead" if spot in called_for else "Can’t tell")
        assert meaning_of(chart[spot]) == expected, ("findings", spot, expected)

    for steps, outcome in zip(texts(key, "H:"), texts(key, "No hour|Only H"), strict=True):
        fits = int(steps.words[2:4]) == start % 60
        assert outcome.words == (f"Only H = {start // 60:02} fits." if fits else "No hour fits.")
        assert abs(outcome.y - steps.y) < 2, "an outcome isn't beside its steps"
