#!/usr/bin/env python3
"""Expects no screen to be wider than a phone, in the usual serif font or a broad one.

A page test can't change the font, and its window doesn't grow to fit the page as a phone's does.
This can take two minutes, so it's run by hand, as README.md shows.
"""
import pathlib
import sys

sys.dont_write_bytecode = True
sys.path.append(str(pathlib.Path(__file__).parent.parent / "test"))
from chromium import BOOK, check_in_two_fonts, moves_to

# Two common phones, and then the narrowest screen for each wider layout.
SIZES = [(320, 640), (390, 664), (481, 800), (576, 320), (833, 400)]

# Says what's wrong on a screen of this size. Each animation is tried at several points.
FAULTS = """((width, height) => {
  const faults = new Set();
  for (const time of [0, 100, 200, 1000]) {
    for (const animation of document.getAnimations()) animation.currentTime = time;
    const page = Math.max(innerWidth, document.documentElement.scrollWidth);
    if (page > width) faults.add(`the page is ${page} px wide`);
  }
  for (const button of document.querySelectorAll(".game:not(.finished) .actions button")) {
    const box = button.getBoundingClientRect();
    if (box.left < 0 || box.right > width || box.top < 0 || box.bottom > height) {
      faults.add(`“${button.textContent}” is off the screen`);
    }
  }
  const dialog = document.querySelector("dialog[open]");
  if (dialog?.scrollWidth > dialog?.clientWidth) faults.add("a dialog scrolls sideways");
  return [...faults].join(", and ");
})"""

# Each of these is pressed in turn, on any screen below that has it, to bring up more to measure.
EXTRAS = [
    ".ballot:nth-of-type(1) label:nth-of-type(2) input",
    ".ballot:nth-of-type(2) label:nth-of-type(3) input",
    ".ballot:nth-of-type(3) label:nth-of-type(4) input",
    ".register summary",
    ".gallery button",
    "dialog footer button",
    ".scene button",
]
WITH_EXTRAS = [moves_to("ballot"), moves_to("reckoning"), moves_to("ballot", generation=3), BOOK]


def set_motion(browser, is_on):
    feature = {"name": "prefers-reduced-motion", "value": "no-preference" if is_on else "reduce"}
    browser.call("Emulation.setEmulatedMedia", features=[feature])


def faults_on_screen(browser, name):
    for width, height in SIZES:
        browser.resize(width, height, is_phone=True)

        # Turning motion on starts each animation afresh.
        for is_on in [False, True]:
            set_motion(browser, is_on)
            if faults := browser.run(f"scrollTo(0, 9999); {FAULTS}({width}, {height})"):
                yield f"{name}, at {width} px with motion {'on' if is_on else 'off'}: {faults}"


def faults_in_game(browser):
    for made in range(BOOK + 1):
        heading = browser.resume(made)
        yield from faults_on_screen(browser, heading)
        if made in WITH_EXTRAS:
            for extra in EXTRAS:
                if browser.run(f"!!document.querySelector({extra!r})"):
                    browser.click(extra)
                    browser.wait_for(heading, "!document.querySelector('[aria-busy=true]')")
                    yield from faults_on_screen(browser, f"{heading}, after {extra}")

    for screen, button, name in [
        ("sealed", ".primary", "The draw"),
        ("last choice", ".offer", "The dive"),
    ]:
        browser.resume(moves_to(screen))
        browser.click(f"main {button}")
        yield from faults_on_screen(browser, name)


check_in_two_fonts(faults_in_game)
