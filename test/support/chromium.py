"""Finds Chromium, and has it draw or print a page."""
import html, json, os, pathlib, re, shutil, subprocess, sys, tempfile
from concurrent.futures import ThreadPoolExecutor
from types import SimpleNamespace

# Widths and heights, in points.
PAPERS = {"A4": (595, 842), "Letter": (612, 792)}


class Chromium:
    def __init__(self, path, env, fonts):
        self.path, self.env, self.fonts = path, env, fonts
        self.folder = pathlib.Path(tempfile.mkdtemp(dir=".")).resolve()

    def in_each_font(self, check):
        """Calls `check` with this Chromium, and at the same time with one that has only wide fonts."""
        wide_fonts = only_dejavu()
        if not wide_fonts:
            check(self)
            skip("DejaVu isn't installed, so the pages were only tried in this machine's fonts")
        with ThreadPoolExecutor() as pool:
            list(pool.map(check, [self, Chromium(self.path, wide_fonts, "DejaVu")]))

    def render(self, sources):
        """Returns what probe.js finds in each of these SVG pages."""
        probe = pathlib.Path(__file__).with_name("probe.js").read_text()
        page = f"<body style='margin: 0'><script>{probe}report({json.dumps(sources)})</script>"
        dom = self.visit("pages.html", page, "--virtual-time-budget=60000", "--dump-dom")
        report = re.search(r"<body[^>]*>(\[.*\])</body>", dom.decode(), re.S)
        assert report, "the browser couldn't draw the pages"
        return json.loads(html.unescape(report[1]), object_hook=lambda item: SimpleNamespace(**item))

    def print_to_pdf(self, name, source):
        pdf = self.folder / "print.pdf"
        self.visit(name, source, f"--print-to-pdf={pdf}")
        printed = pdf.read_bytes()
        pdf.unlink()
        return printed

    def visit(self, name, source, *actions):
        """Saves the source and opens it. The name's ending says whether it's SVG or HTML."""
        page = self.folder / name
        page.write_text(source)

        # Chromium's sandbox can't start as root, and it's only shown our own pages.
        flags = "--headless --no-sandbox --disable-gpu --disable-background-networking".split()
        flags += [f"--user-data-dir={self.folder}/profile", *actions]
        return subprocess.check_output([self.path, *flags, page.as_uri()], stderr=subprocess.DEVNULL,
                                       env=self.env, timeout=120)


def find_or_skip():
    path = shutil.which("chromium") or shutil.which("chromium-browser")
    if not path:
        skip("Chromium isn't installed")
    return Chromium(path, os.environ, "this machine's fonts")


def sheet_sizes(pdf):
    """The width and height of each sheet, as in PAPERS."""
    sheets = re.findall(rb"/MediaBox \[0 0 ([\d.]+) ([\d.]+)\]", pdf)
    return [(round(float(width)), round(float(height))) for width, height in sheets]


def only_dejavu():
    """The environment of a machine that has none of the fonts that the pages ask for. It falls back
    on DejaVu, which is among the widest that anyone does. Returns None if that isn't installed."""
    listing = ["fc-list", "--format", "%{file}\n", "DejaVu Sans"]
    files = shutil.which("fc-list") and subprocess.check_output(listing, text=True).splitlines()
    if not files:
        return None

    config = pathlib.Path("fonts.conf").resolve()
    config.write_text(f"""<fontconfig>
      <dir>{pathlib.Path(files[0]).parent}</dir><cachedir>{config.parent}/font-cache</cachedir>
      <selectfont>
        <rejectfont><glob>*</glob></rejectfont><acceptfont><glob>*/DejaVu*</glob></acceptfont>
      </selectfont>
      <alias><family>sans-serif</family><prefer><family>DejaVu Sans</family></prefer></alias>
      <alias><family>serif</family><prefer><family>DejaVu Serif</family></prefer></alias>
    </fontconfig>""")
    return {**os.environ, "FONTCONFIG_FILE": str(config)}


def skip(reason):
    pathlib.Path(os.environ["SKIP_FILE"]).write_text(reason)
    sys.exit()
