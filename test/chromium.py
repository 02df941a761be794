"""Opens the built site in a real Chromium, for the scripts beside this and in slow/."""
import contextlib
import functools
import http.server
import json
import os
import pathlib
import shutil
import signal
import subprocess
import sys
import tempfile
import threading
import time

HEADING = "document.querySelector('h2')?.textContent ?? ''"

# The game of five lives that the rules' tests have on record.
STORY = pathlib.Path(__file__).parent.parent / "site/src/rules/stories/first.txt"
RECORDED = json.loads(STORY.read_text().split("\n\n")[0])

# All of its moves lead to the book.
BOOK = len(RECORDED["moves"])

# A generation's screens in order. Each is one move on from the last.
SCREENS = [
    "ballot", "sealed", "first choice", "second choice", "third choice", "last choice", "reckoning",
]


def moves_to(screen, generation=1):
    """Returns how many of the recorded moves lead to this screen."""
    return (generation - 1) * len(SCREENS) + SCREENS.index(screen)


class Browser:
    """It's driven over Chromium's debugging pipe, in the tab that `session` names."""

    def __init__(self, program, profile):
        # Its sandbox doesn't start in every container, and it opens no page but ours.
        flags = ["--headless", "--no-sandbox", "--remote-debugging-pipe"]
        flags.append(f"--user-data-dir={profile}")

        # Chromium reads commands from descriptor 3, and answers on 4.
        self.process = subprocess.Popen(
            ["sh", "-c", 'exec "$@" 3<&0 4>&1 >/dev/null 2>&1', "sh", program, *flags],
            stdin=subprocess.PIPE,
            stdout=subprocess.PIPE,
            start_new_session=True,
        )
        self.calls = 0
        self.unread = b""
        self.session = {}

    def call(self, method, **params):
        self.calls += 1
        command = {"id": self.calls, "method": method, "params": params, **self.session}
        self.process.stdin.write(json.dumps(command).encode() + b"\0")
        self.process.stdin.flush()
        while True:
            while b"\0" not in self.unread:
                if not (piece := self.process.stdout.read1(1 << 20)):
                    sys.exit(f"Chromium stopped during {method}")
                self.unread += piece
            message, self.unread = self.unread.split(b"\0", 1)
            if (reply := json.loads(message)).get("id") == self.calls:
                return reply.get("result", {})

    def visit(self, address):
        """Opens a new tab."""
        self.session = {}
        tab = self.call("Target.createTarget", url=address)["targetId"]
        self.session = self.call("Target.attachToTarget", targetId=tab, flatten=True)

    def run(self, script):
        reply = self.call("Runtime.evaluate", expression=script, awaitPromise=True)
        return reply.get("result", {}).get("value")

    def wait_for(self, start, condition="true"):
        deadline = time.monotonic() + 30
        script = f"{condition} && ({HEADING})"
        while not (heading := self.run(script) or "") or not heading.startswith(start):
            if time.monotonic() > deadline:
                sys.exit(f"expected {start!r} and `{condition}`, at {self.run(HEADING)!r}")
            time.sleep(0.02)
        return heading

    def click(self, selector):
        self.run(f"document.querySelector({json.dumps(selector)}).click()")

    def resume(self, made):
        """Opens the recorded game after this many of its moves."""
        save = json.dumps({**RECORDED, "moves": RECORDED["moves"][:made]})
        self.call("Storage.clearDataForOrigin", origin=self.run("origin"), storageTypes="all")
        self.run(f"localStorage.turtle = {json.dumps(save)}; isStale = true; location.reload()")
        return self.wait_for("", "!window.isStale && document.querySelector('h2')")

    def resize(self, width, height, is_phone):
        size = {"width": width, "height": height, "deviceScaleFactor": 1, "mobile": is_phone}
        self.call("Emulation.setDeviceMetricsOverride", **size)
        self.call("Emulation.setTouchEmulationEnabled", enabled=is_phone)

    def quit(self):
        self.session = {}
        self.call("Browser.close")
        self.process.wait()

    def kill(self):
        with contextlib.suppress(ProcessLookupError):
            os.killpg(self.process.pid, signal.SIGKILL)
        self.process.wait()


@contextlib.contextmanager
def open_until_killed(profile, address):
    names = [os.environ.get("CHROME"), os.environ.get("CHROME_PATH"), "chromium", "google-chrome"]
    program = next(filter(None, (shutil.which(name) for name in names if name)), None)
    if not program:
        with open(os.environ["SKIP_FILE"], "w") as reason:
            reason.write("Chromium wasn't found.")
        sys.exit(0)

    browser = Browser(program, profile)
    try:
        browser.visit(address)
        yield browser
    finally:
        browser.kill()


def check_in_two_fonts(find_faults):
    """Runs this in a new browser with the usual serif font, and in one with a broad one."""
    address, faults = serve(), []
    for font in [None, "DejaVu Serif"]:
        with tempfile.TemporaryDirectory(ignore_cleanup_errors=True) as profile:
            with open_until_killed(profile, address) as browser:
                browser.wait_for("Write the laws")
                if font:
                    browser.call("Page.enable")
                    browser.call("Page.setFontFamilies", fontFamilies={"serif": font})
                faults += [f"In {font or 'the usual font'}: {it}" for it in find_faults(browser)]

    sys.exit("\n".join(faults) or None)


def serve(handler=http.server.SimpleHTTPRequestHandler):
    """Returns the site's address. It's served until the script ends."""
    files = functools.partial(handler, directory=os.environ["SITE"])
    server = http.server.ThreadingHTTPServer(("127.0.0.1", 0), files)
    threading.Thread(target=server.serve_forever, daemon=True).start()
    return f"http://127.0.0.1:{server.server_port}/"
