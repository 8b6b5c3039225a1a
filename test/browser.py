#!/usr/bin/env python3
"""Has Chromium draw some puzzles and their keys, and reads them as a person would: by where things
land and what color the pixels are. It solves each sheet, and reads its key by the key's legend.
It does that in the fonts that the pages ask for, and again in wide ones that stand in for them."""
import html, itertools, json, os, pathlib, re, shutil, subprocess, sys
from types import SimpleNamespace

# These pass midnight, have four minutes to try, roll over four times, have the longest caption, and
# have a wait of three digits. The last has a chosen start, which makes that caption longer still.
PUZZLES = [(0, "easy"), (120, "medium"), (11, "hard"), (2 ** 64 - 1, "medium"), (1, "hard"),
           (2 ** 64 - 1, "medium", "--start", "04:17")]
DIGITS = "abcdef bc abdeg abcdg bcfg acdfg acdefg abc abcdefg abcdfg".split()
SPOTS = list(itertools.product(range(4), "abcdefg"))


def only_dejavu():
    """The environment of a machine that has none of the fonts that the pages ask for. It falls back
    on DejaVu, which is among the widest that anyone does. Returns None if that isn't installed."""
    listing = ["fc-list", "--format", "%{file}\n", "DejaVu Sans"]
    files = shutil.which("fc-list") and subprocess.check_output(listing, text=True).splitlines()
    if not files:
        return None

    config = pathlib.Path("fonts.conf").resolve()
    config.write_text(f"""<fontconfig>
      <dir>{pathlib.Path(files[0]).parent}</dir><cachedir>{config.parent}/font-cache</cachedir>
      <selectfont>
        <rejectfont><glob>*</glob></rejectfont><acceptfont><glob>*/DejaVu*</glob></acceptfont>
      </selectfont>
      <alias><family>sans-serif</family><prefer><family>DejaVu Sans</family></prefer></alias>
      <alias><family>serif</family><prefer><family>DejaVu Serif</family></prefer></alias>
    </fontconfig>""")
    return {**os.environ, "FONTCONFIG_FILE": str(config)}


def visit(browser, page, env, *actions):
    # Chromium's sandbox can't start as root, and it's only shown our own pages.
    flags = "--headless --no-sandbox --disable-gpu --disable-background-networking".split()
    flags += [f"--user-data-dir={page.parent}/profile", *actions]
    return subprocess.check_output([browser, *flags, page.as_uri()], stderr=subprocess.DEVNULL,
                                   env=env, timeout=120)


def render(browser, sources, env):
    probe = pathlib.Path(__file__).with_name("probe.js").read_text()
    page = pathlib.Path("pages.html").resolve()
    script = f"{probe}report({json.dumps(sources)})"
    page.write_text(f"<body style='margin: 0'><script>{script}</script>")
    dom = visit(browser, page, env, "--virtual-time-budget=60000", "--dump-dom")
    report = re.search(r"<body[^>]*>(\[.*\])</body>", dom.decode(), re.S)
    assert report, "the browser couldn't draw the pages"
    return json.loads(html.unescape(report[1]), object_hook=lambda item: SimpleNamespace(**item))


def contrast(*colors):
    """WCAG's ratio, from 1 for colors that are equally bright to 21 for black and white."""
    def brightness(color):
        assert color[3] == 255, "something is off the page"
        levels = [c / 3294.6 if c <= 10 else ((c / 255 + 0.055) / 1.055) ** 2.4 for c in color]
        return 0.2126 * levels[0] + 0.7152 * levels[1] + 0.0722 * levels[2] + 0.05

    return max(map(brightness, colors)) / min(map(brightness, colors))


def texts(page, pattern):
    return sorted((text for text in page.texts if re.match(pattern, text.words)), key=lambda t: t.y)


def read_digits(bars, count):
    """Names each bar of a row of digits by its digit and its letter, going by position alone."""
    assert len(bars) == 7 * count, f"{len(bars)} bars for {count} digits"
    bars, named = sorted(bars, key=lambda bar: bar.x), {}
    for digit in range(count):
        down = sorted(bars[digit * 7:digit * 7 + 7], key=lambda bar: bar.y)
        for level in (slice(1, 3), slice(4, 6)):
            down[level] = sorted(down[level], key=lambda bar: bar.x)
        named.update({(digit, letter): bar for letter, bar in zip("afbgecd", down)})
    return named


def glows(bar):
    shine = contrast(bar.center, [0, 0, 0, 255])
    assert shine > 7 or shine < 2.5, "a bar is neither glowing nor dark"
    return shine > 7


def read_rows(page, glows):
    rows, elapsed = [], 0
    for label in texts(page, r"First$|\d+ minutes$"):
        elapsed += 0 if label.words == "First" else int(label.words.split()[0])
        bars = [bar for bar in page.bars if abs(bar.y - label.y) < 55]
        sign = read_digits([bar for bar in bars if bar.x < 500], 4)
        beside = read_digits([bar for bar in bars if bar.x >= 500], 4)
        glowing = {spot for spot in SPOTS if glows(sign[spot])}
        rows.append(SimpleNamespace(y=label.y, elapsed=elapsed, glowing=glowing, beside=beside))
    return rows


def clock(time):
    return f"{time // 60 % 24:02}:{time % 60:02}"


def lit(time):
    shown = clock(time).replace(":", "")
    return {(place, letter) for place, letter in SPOTS if letter in DIGITS[int(shown[place])]}


def apart(a, b):
    return a.right <= b.left or b.right <= a.left or a.bottom <= b.top or b.bottom <= a.top


def inside(a, b):
    return b.left <= a.left and a.right <= b.right and b.top <= a.top and a.bottom <= b.bottom


def check_texts(page):
    cut_off = [text.words for text in page.texts if not inside(text, page.edges)]
    assert not cut_off, f"these run off the page: {cut_off}"
    for text in page.texts:
        assert contrast(text.darkest, text.brightest) > 3, f"can't read {text.words!r}"
        for shape in page.bars + page.boxes:
            assert apart(text, shape) or inside(text, shape), f"{text.words!r} runs into a drawing"
    for a, b in itertools.combinations(page.texts, 2):
        assert apart(a, b), f"{a.words!r} runs into {b.words!r}"


def solve(sheet, glows=glows):
    [label] = texts(sheet, "Its digits")
    chart = read_digits([bar for bar in sheet.bars if abs(bar.y - label.y) < 35], 10)
    for (digit, letter), bar in chart.items():
        assert (contrast(bar.center, sheet.paper) > 3) == (letter in DIGITS[digit]), "wrong chart"

    rows = read_rows(sheet, glows)
    working = set().union(*(row.glowing for row in rows))
    starts = [start for start in range(1440)
              if all(row.glowing == lit(start + row.elapsed) & working for row in rows)]
    assert len(starts) == 1, f"{len(starts)} starts fit the sheet"
    return starts[0], rows, working


def read_legend(key):
    """Returns a function that says what a bar means, by the sample that has its color."""
    samples = {}
    for meaning in ("Dead", "Working", "Can’t tell"):
        [words] = texts(key, meaning + ":")
        [sample] = [bar for bar in key.bars if abs(bar.y - words.y) < 8 and bar.x < words.x]
        assert contrast(sample.darkest, key.paper) > 2, f"can't see the sample for {meaning}"
        samples[meaning] = sample
    for a, b in itertools.combinations(samples.values(), 2):
        assert contrast(a.center, b.center) > 3, "two of the legend's samples look alike"

    def meaning_of(bar):
        for meaning, sample in samples.items():
            if bar.center == sample.center:
                return meaning
        assert contrast(bar.center, key.paper) < 1.5, "a bar's color isn't in the legend"
        return "unlit"

    return meaning_of


def check_key(key, start, sheet_rows, working, glows=glows, read_legend=read_legend):
    assert texts(key, f"The first look was at {clock(start)}."), "wrong answer"
    meaning_of, rows = read_legend(key), read_rows(key, glows)
    assert [(r.elapsed, r.glowing) for r in rows] == [(r.elapsed, r.glowing) for r in sheet_rows]

    called_for = set()
    for row, time in zip(rows, texts(key, r"\d\d:\d\d$"), strict=True):
        assert time.words == clock(start + row.elapsed) and abs(time.y - row.y) < 55
        called_for |= (reading := lit(start + row.elapsed))
        for spot in SPOTS:
            expected = "Working" if spot in row.glowing else "Dead" if spot in reading else "unlit"
            assert meaning_of(row.beside[spot]) == expected, (time.words, spot, expected)

    [heading] = texts(key, "What the pictures prove")
    chart = read_digits([bar for bar in key.bars if bar.y > heading.y and bar.x >= 500], 4)
    for spot in SPOTS:
        expected = ("Working" if spot in working
                    else "Dead" if spot in called_for else "Can’t tell")
        assert meaning_of(chart[spot]) == expected, ("findings", spot, expected)

    for steps, outcome in zip(texts(key, "H:"), texts(key, "No hour|Only H"), strict=True):
        fits = int(steps.words[2:4]) == start % 60
        assert outcome.words == (f"Only H = {start // 60:02} fits." if fits else "No hour fits.")
        assert abs(outcome.y - steps.y) < 2, "an outcome isn't beside its steps"


def read_pages(pages, fonts):
    for (seed, level, *_), sheet, key in zip(PUZZLES, pages[::2], pages[1::2], strict=True):
        print(f"reading seed {seed}, {level}, in {fonts}", file=sys.stderr)
        check_texts(sheet)
        check_texts(key)
        check_key(key, *solve(sheet))


def skip(reason):
    pathlib.Path(os.environ["SKIP_FILE"]).write_text(reason)
    sys.exit()


def main():
    browser = shutil.which("chromium") or shutil.which("chromium-browser")
    if not browser:
        skip("Chromium isn't installed")

    commands = [[os.environ["PROGRAM"], "--seed", str(seed), "--level", level, *start, *key]
                for seed, level, *start in PUZZLES for key in ([], ["--key"])]
    sources = [subprocess.check_output(command).decode() for command in commands]
    read_pages(render(browser, sources, os.environ), "this machine's fonts")

    wide_fonts = only_dejavu()
    if not wide_fonts:
        skip("DejaVu isn't installed, so the pages were only read in this machine's fonts")
    read_pages(render(browser, sources, wide_fonts), "DejaVu")


if __name__ == "__main__":
    main()
