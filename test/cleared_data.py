#!/usr/bin/env python3
"""Clears the site's data in Chromium, after a draw that a frozen tab has yet to hear of.

A page test can remove a save, but it can't freeze a tab, as a phone does with one that's hidden.
"""
import sys
import tempfile

sys.dont_write_bytecode = True
from chromium import open_until_killed, serve

SECOND_CHOICE = "document.querySelector('.actions').textContent.includes('Choice 2 of 4')"

# The storage needn't be empty. Stet writes a key of its own a moment after each save, once it has
# copied the save to IndexedDB, and that may be after the clearing.
HAS_SAVE = "Object.keys(localStorage).some(key => key.endsWith('turtle'))"


def main():
    address = serve()
    with tempfile.TemporaryDirectory(ignore_cleanup_errors=True) as profile:
        with open_until_killed(profile, address) as browser:
            browser.wait_for("Write the laws")
            for law in ["Bloodlines", "Old Hearths", "Guilds Only"]:
                browser.click(f"[aria-label='{law}']")
            browser.click(".actions .primary")
            browser.wait_for("The laws are sealed")
            frozen = browser.session
            browser.call("Page.setWebLifecycleState", state="frozen")

            browser.visit(address)
            awake = browser.session
            browser.wait_for("The laws are sealed")
            browser.click(".actions .primary")
            you = browser.wait_for("You are ", HAS_SAVE)
            browser.call("Storage.clearDataForOrigin", origin=address, storageTypes="all")
            browser.wait_for(you, f"!{HAS_SAVE}")

            browser.session = frozen
            browser.call("Page.setWebLifecycleState", state="active")
            browser.wait_for(you)
            browser.click(".offer:enabled")

            browser.session = awake
            browser.wait_for(you, SECOND_CHOICE)
            browser.visit(address)
            browser.wait_for(you, SECOND_CHOICE)


main()
