#!/usr/bin/env python3
"""Has Chromium print single puzzles and keys on A4 and Letter. Each has to take one sheet."""
import os, pathlib, re, shutil, subprocess, sys

sys.dont_write_bytecode = True
from browser import skip, visit

PAGES = ["--seed 8 --level hard --key", "--seed 178 --level hard --key"]

# Widths and heights, in points.
PAPERS = {"A4": (595, 842), "Letter": (612, 792)}


def check(browser, source, paper):
    page, pdf = pathlib.Path("print.svg").resolve(), pathlib.Path("print.pdf").resolve()
    page.write_text(source.replace("</style>", f"@page {{ size: {paper} }}</style>"))
    visit(browser, page, os.environ, f"--print-to-pdf={pdf}")
    printed = pdf.read_bytes()
    pdf.unlink()

    sheets = re.findall(rb"/MediaBox \[0 0 ([\d.]+) ([\d.]+)\]", printed)
    sizes = [(round(float(width)), round(float(height))) for width, height in sheets]
    assert sizes == [PAPERS[paper]], f"it takes sheets of {sizes}"


def main():
    browser = shutil.which("chromium") or shutil.which("chromium-browser")
    if not browser:
        skip("Chromium isn't installed")

    for options in PAGES:
        subprocess.check_call([os.environ["PROGRAM"], *options.split(), "--out", "page.svg"])
        for paper in PAPERS:
            print(f"printing {options}, on {paper}", file=sys.stderr)
            check(browser, pathlib.Path("page.svg").read_text(), paper)


main()
