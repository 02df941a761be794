#!/usr/bin/env python3
"""Prints the book, and reads from the PDF how its pictures were placed.

A page test has the styles for paper, but no sheets, and it gives the turtle time to be repainted.
"""
import base64
import re
import sys
import tempfile
import zlib

sys.dont_write_bytecode = True
from chromium import RECORDED, open_until_killed, serve

A4 = (8.27, 11.69)
DOTS_PER_PIXEL = 300 / 96
IMAGE = rb"(\d+) 0 obj\n<</Type /XObject\n/Subtype /Image\n/Width (\d+)\n/Height (\d+)"
PLACED = rb"(\S+) 0 0 (\S+) \S+ \S+ cm\n(?:(?!.* cm\n).*\n){0,6}?/X(\d+) Do"


def print_pages(browser, paper):
    """Returns each page's pictures, as their size in pixels and their size on the paper."""
    reply = browser.call("Page.printToPDF", paperWidth=paper[0], paperHeight=paper[1])
    pdf = base64.b64decode(reply["data"])
    pixels = {number: (int(x), int(y)) for number, x, y in re.findall(IMAGE, pdf)}
    pages = []
    for number in re.findall(rb"/Contents (\d+) 0 R", pdf):
        stream = re.search(rb"\n%s 0 obj\n.*?stream\n" % number, pdf, re.S)
        placed = re.findall(PLACED, zlib.decompressobj().decompress(pdf[stream.end():]))
        pages.append([(pixels[image], (float(x), -float(y))) for x, y, image in placed])
    return pages


def stretched(pages):
    for (across, down), (width, height) in sum(pages, []):
        # Chromium rounds a picture's sides to whole pixels of the page.
        stretch = width / across / (height / down)
        if abs(stretch - 1) * min(width, height) > 1.5 * DOTS_PER_PIXEL:
            yield f"a picture of {across} by {down} px has {stretch:.0%} of its width"


def faults_in(browser):
    for window in [(1920, 1080, False), (375, 553, True)]:
        browser.resize(*window)
        browser.resume(len(RECORDED["moves"]))
        browser.wait_for("Your five lives", "!document.querySelector('[aria-busy=true]')")
        yield from stretched(print_pages(browser, A4))


def main():
    with tempfile.TemporaryDirectory(ignore_cleanup_errors=True) as profile:
        with open_until_killed(profile, serve()) as browser:
            browser.wait_for("Write the laws")
            sys.exit("\n".join(faults_in(browser)) or None)


main()
