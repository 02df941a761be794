#!/usr/bin/env python3
"""Kills Chromium once it has shown a lot, and expects the same life when it's opened again.

A page test can reload a tab, but only a real browser loses what it hasn't yet written to disk.
"""
import sys
import tempfile

sys.dont_write_bytecode = True
from chromium import open_until_killed, serve


def main():
    address = serve()
    with tempfile.TemporaryDirectory(ignore_cleanup_errors=True) as profile:
        # Quitting writes everything out, so the sealed laws are safely on disk.
        with open_until_killed(profile, address) as browser:
            browser.wait_for("Write the laws")
            for law in ["Bloodlines", "Old Hearths", "Guilds Only"]:
                browser.click(f"[aria-label='{law}']")
            browser.click(".actions .primary")
            browser.wait_for("The laws are sealed")
            browser.quit()

        with open_until_killed(profile, address) as browser:
            browser.wait_for("The laws are sealed")
            browser.click(".actions .primary")
            you = browser.wait_for("You are ")

        with open_until_killed(profile, address) as browser:
            browser.wait_for(you)


main()
