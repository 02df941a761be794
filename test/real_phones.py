#!/usr/bin/env python3
"""Expects no screen to be wider than a phone, in the usual serif font or a broad one.

A page test can't change the font, and its window doesn't grow to fit the page as a phone's does.
"""
import sys
import tempfile

sys.dont_write_bytecode = True
from chromium import open_until_killed, serve

BROAD = "DejaVu Serif"

# Says what's wrong on a screen of this size. Each animation is tried at several points.
FAULTS = """((width, height) => {
  const faults = new Set();
  for (const time of [0, 100, 200, 1000]) {
    for (const animation of document.getAnimations()) animation.currentTime = time;
    const page = Math.max(innerWidth, document.documentElement.scrollWidth);
    if (page > width) faults.add(`the page is ${page} px wide`);
  }
  for (const button of document.querySelectorAll(".game:not(.finished) .actions button")) {
    const box = button.getBoundingClientRect();
    if (box.left < 0 || box.right > width || box.top < 0 || box.bottom > height) {
      faults.add(`“${button.textContent}” is off the screen`);
    }
  }
  return [...faults].join(", and ");
})"""


def faults_in(font, address):
    with tempfile.TemporaryDirectory(ignore_cleanup_errors=True) as profile:
        with open_until_killed(profile, address) as browser:
            browser.wait_for("Write the laws")
            if font:
                browser.set_serif(font)
            browser.resize(320, 640, is_phone=True)
            for made in [1, 6, 34]:
                heading = browser.resume(made)
                if faults := browser.run(f"{FAULTS}(320, 640)"):
                    yield f"{heading}, in {font or 'the usual font'}: {faults}"


def main():
    address = serve()
    faults = [fault for font in [None, BROAD] for fault in faults_in(font, address)]
    sys.exit("\n".join(faults) or None)


main()
