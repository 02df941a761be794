#!/usr/bin/env python3
"""Prints the book, and expects each picture's own shape, whole names and each life on one page.

A page test has the styles for paper, but no sheets, and it gives the turtle time to be repainted.
"""
import base64
import re
import sys
import zlib

sys.dont_write_bytecode = True
from chromium import BOOK, check_in_two_fonts, moves_to

# In inches, upright and sideways.
PAPERS = [(8.27, 11.69), (8.5, 11), (11.69, 8.27), (11, 8.5)]
WINDOWS = [(1920, 1080, False), (375, 553, True), (740, 360, True)]
DOTS_PER_PIXEL = 300 / 96
IMAGE = rb"(\d+) 0 obj\n<</Type /XObject\n/Subtype /Image\n/Width (\d+)\n/Height (\d+)"
PLACED = rb"(\S+) 0 0 (\S+) \S+ \S+ cm\n(?:(?!.* cm\n).*\n){0,6}?/X(\d+) Do"

# The names that are cut short or run into others, and those whose fortune lies over a face.
SPOILED = """[...document.querySelectorAll(".gallery button")].filter(person => {
  const [face, fortune, name] = ["canvas", "b", "span"].map(it => person.querySelector(it));
  return name.scrollWidth > name.clientWidth
    || fortune.getBoundingClientRect().top < face.getBoundingClientRect().bottom;
}).map(person => person.ariaLabel).join("; ")"""


def print_pages(browser, paper):
    """Returns each page's pictures, as their size in pixels and their size on the paper."""
    reply = browser.call("Page.printToPDF", paperWidth=paper[0], paperHeight=paper[1])
    pdf = base64.b64decode(reply["data"])
    pixels = {number: (int(x), int(y)) for number, x, y in re.findall(IMAGE, pdf)}
    pages = []
    for number in re.findall(rb"/Contents (\d+) 0 R", pdf):
        stream = re.search(rb"\n%s 0 obj\n.*?stream\n" % number, pdf, re.S)
        placed = re.findall(PLACED, zlib.decompressobj().decompress(pdf[stream.end():]))
        pages.append([(pixels[image], (float(x), -float(y))) for x, y, image in placed])
    return pages


def stretched(pages):
    for (across, down), (width, height) in sum(pages, []):
        # Chromium rounds a picture's sides to whole pixels of the page.
        stretch = width / across / (height / down)
        if abs(stretch - 1) * min(width, height) > 1.5 * DOTS_PER_PIXEL:
            yield f"a picture of {across} by {down} px has {stretch:.0%} of its width"


def open_screen(browser, made):
    heading = browser.resume(made)
    browser.wait_for(heading, "!document.querySelector('[aria-busy=true]')")
    browser.run("new Promise(done => requestAnimationFrame(() => requestAnimationFrame(done)))")


def faults_in(browser):
    for window in WINDOWS:
        browser.resize(*window)

        # The screens with a chart and a forecast can be printed too.
        for made in [moves_to("reckoning"), moves_to("ballot", generation=2)]:
            open_screen(browser, made)
            yield from stretched(print_pages(browser, PAPERS[0]))

        open_screen(browser, BOOK)
        for paper in PAPERS:
            pages = print_pages(browser, paper)
            yield from stretched(pages)

            # A life has 25 portraits, and only the page with the turtle may have none.
            faces = [sum(pixels == (240, 240) for pixels, _ in page) for page in pages]
            if sum(faces) != 125 or any(count % 25 for count in faces) or 0 in faces[1:]:
                yield f"on paper of {paper}, the pages have {faces} portraits"
            if not any(pixels[0] > 240 for pixels, _ in pages[0]):
                yield f"on paper of {paper}, there's no turtle"

    browser.run("prints = 0; print = () => prints++")
    browser.click(".actions button:not(.primary)")
    browser.wait_for("Your five lives", "prints")
    if (prints := browser.run("prints")) != 1:
        yield f"one press on “Print” asked to print {prints} times"

    browser.call("Emulation.setEmulatedMedia", media="print")
    for width, _ in PAPERS:
        for margin in [0.4, 1]:
            browser.resize(round((width - 2 * margin) * 96), 1000, is_phone=True)
            if spoiled := browser.run(SPOILED):
                yield f"{width} inches across, these can't be made out: {spoiled[:80]}"


check_in_two_fonts(faults_in)
