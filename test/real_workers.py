#!/usr/bin/env python3
"""Times forecasts in real workers, and expects the same figures when those can't be loaded.

A page test has no workers, and its clock stands still while a forecast is worked out.
"""
import http.server
import json
import statistics
import sys
import tempfile

sys.dont_write_bytecode = True
from chromium import open_until_killed, serve

SAVE = json.dumps({"seed": 7, "amendments": ["bloodlines", "hearths"]})

# Ticks these laws a frame apart, and gives the milliseconds from the last tick to its figures.
TICK = """(async laws => {
  let start;
  for (const law of laws) {
    start = performance.now();
    document.querySelector(`[aria-label="${law}"]`).click();
    await new Promise(requestAnimationFrame);
  }
  const totals = () => [...document.querySelectorAll(".estimates b")].map(b => b.textContent);
  while (totals().includes("…") && performance.now() - start < 20000) {
    await new Promise(resolve => setTimeout(resolve, 10));
  }
  return JSON.stringify([performance.now() - start, totals().map(Number)]);
})"""

# Three drafts and their totals. The last ticks come too fast for the forecasts between them.
CASES = [
    (["Guilds Only"], [15.0, 4.4, 5.0]),
    (["Weakest First"], [15.4, 8.2, 2.0]),
    (["Common Purse", "Rooms by Lot", "Places by Lot"], [14.3, 8.4, 1.5]),
]


def forecasts(allows_workers):
    asked_for_worker = []

    class Site(http.server.SimpleHTTPRequestHandler):
        def do_GET(self):
            if self.headers.get("Sec-Fetch-Dest") == "worker":
                asked_for_worker.append(self.path)
                if not allows_workers:
                    return self.send_error(404)
            super().do_GET()

    with tempfile.TemporaryDirectory(ignore_cleanup_errors=True) as profile:
        with open_until_killed(profile, serve(Site)) as browser:
            browser.wait_for("Write the laws")
            browser.run(f"localStorage.setItem('turtle', {json.dumps(SAVE)}); location.reload()")
            browser.wait_for("Write the laws", "document.querySelector('input:checked')")
            found = [json.loads(browser.run(f"{TICK}({json.dumps(laws)})")) for laws, _ in CASES]

    assert asked_for_worker, "the page never started a worker"
    return zip(*found)


def main():
    times, totals = forecasts(allows_workers=True)
    print("milliseconds from a tick to its forecast:", [round(time) for time in times])
    for shown, (laws, wanted) in zip(totals, CASES):
        assert all(abs(a - b) <= 0.5 for a, b in zip(shown, wanted, strict=True)), (laws, shown)

    # The median allows for one stall on a busy machine.
    assert statistics.median(times) < 1000, times

    _, without_workers = forecasts(allows_workers=False)
    assert without_workers == totals, without_workers


main()
