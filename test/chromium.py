"""Drives the built site in an ordinary Chromium, for what a page test's browser doesn't do.

This one keeps pages for Back and can freeze a tab. Places count from 1, as they do on the page.
"""
import fcntl
import functools
import http.server
import json
import os
import shutil
import subprocess
import sys
import tempfile
import threading
import time

PATIENCE = 30  # Seconds, which is enough for a busy machine.


class Files(http.server.SimpleHTTPRequestHandler):
    def log_message(self, *_):
        pass


@functools.cache
def site():
    files = functools.partial(Files, directory=os.environ["SITE"])
    server = http.server.ThreadingHTTPServer(("127.0.0.1", 0), files)
    threading.Thread(target=server.serve_forever, daemon=True).start()
    return f"http://127.0.0.1:{server.server_port}/"


def expect(read, due):
    """Waits for `read()` to give `due`, since the page runs on a real clock."""
    deadline = time.monotonic() + PATIENCE
    while (seen := read()) != due:
        assert time.monotonic() < deadline, f"expected {due!r}, but saw {seen!r}"
        time.sleep(0.03)


def run(*tests):
    failures = 0
    for test in tests:
        try:
            with Browser() as browser:
                test(browser)
        except AssertionError as failure:
            failures += 1
            print(f"{test.__name__}: {failure}")
    sys.exit(1 if failures else 0)


class Browser:
    """A new browser, which takes the DevTools protocol on descriptor 3 and answers on 4."""

    def __enter__(self):
        program = os.environ.get("CHROME_PATH") or os.environ.get("CHROME") or shutil.which("chromium")
        self.profile = tempfile.mkdtemp()
        (its_input, output), (replies, its_output) = os.pipe(), os.pipe()

        def connect():
            ends = [fcntl.fcntl(end, fcntl.F_DUPFD, 5) for end in (its_input, its_output)]
            os.dup2(ends[0], 3)
            os.dup2(ends[1], 4)

        self.process = subprocess.Popen(
            [program, "--headless", "--no-sandbox", "--remote-debugging-pipe", "--window-size=1280,900",
             "--disable-background-networking", f"--user-data-dir={self.profile}", "about:blank"],
            preexec_fn=connect, close_fds=False, stdout=subprocess.DEVNULL, stderr=subprocess.DEVNULL,
        )
        os.close(its_input)
        os.close(its_output)
        self.output, self.replies = os.fdopen(output, "wb", 0), os.fdopen(replies, "rb", 0)
        self.unread, self.calls = b"", 0
        return self

    def __exit__(self, *_):
        self.output.close()  # Chromium quits when its pipe closes.
        self.process.wait(PATIENCE)
        self.replies.close()
        shutil.rmtree(self.profile, ignore_errors=True)

    def call(self, method, session=None, **params):
        self.calls += 1
        request = {"id": self.calls, "method": method, "params": params}
        self.output.write(json.dumps(request | ({"sessionId": session} if session else {})).encode() + b"\0")
        while True:
            while b"\0" not in self.unread:
                self.unread += self.replies.read(65536) or sys.exit("Chromium has quit")
            message, self.unread = self.unread.split(b"\0", 1)
            reply = json.loads(message)
            if reply.get("id") == self.calls:
                if "error" in reply:
                    raise ConnectionError(f"{method}: {reply['error']}")
                return reply["result"]

    def open_tab(self):
        tab = Tab(self)
        tab.visit()
        return tab


class Tab:
    def __init__(self, browser, **options):
        self.browser = browser
        self.target = browser.call("Target.createTarget", url="about:blank", **options)["targetId"]
        self.session = browser.call("Target.attachToTarget", targetId=self.target, flatten=True)["sessionId"]

    def call(self, method, **params):
        return self.browser.call(method, self.session, **params)

    def read(self, script):
        """Gives None between one page and the next."""
        try:
            reply = self.call("Runtime.evaluate", expression=script, returnByValue=True, awaitPromise=True)
        except ConnectionError:
            return None
        return reply["result"].get("value")

    def load(self, method, **params):
        """Goes to another page, and returns whether that one was kept from before."""
        mark = self.browser.calls
        self.read(f"window.left = {mark}")
        self.call(method, **params)
        expect(lambda: self.read(f"window.left != {mark} && !!document.querySelector('main, svg')"), True)
        return self.read("'left' in window")

    def visit(self, query=""):
        self.load("Page.navigate", url=site() + query)

    def leave(self):
        """Goes to a page that runs none of the site's code, but can reach its storage."""
        self.visit("icon.svg")

    def reload(self):
        self.load("Page.reload")

    def go(self, steps):
        """Presses Back for -1, or Forward for 1."""
        history = self.call("Page.getNavigationHistory")
        entry = history["entries"][history["currentIndex"] + steps]
        assert self.load("Page.navigateToHistoryEntry", entryId=entry["id"]), "the page wasn't kept"

    def twin(self):
        """A tab that shows what a reload of this one would, and has its own copy of the storage."""
        profile = self.browser.call("Target.createBrowserContext")["browserContextId"]
        twin = Tab(self.browser, browserContextId=profile)
        twin.leave()
        for area in "localStorage", "sessionStorage":
            twin.read(f"Object.assign({area}, {self.read(f'JSON.stringify({area})')})")
        twin.visit()
        return twin

    def set_frozen(self, is_frozen):
        self.call("Page.setWebLifecycleState", state="frozen" if is_frozen else "active")

    def close(self):
        self.browser.call("Target.closeTarget", targetId=self.target)

    def texts(self, selector):
        return self.read(f"[...document.querySelectorAll({selector!r})].map(it => it.textContent)")

    def press(self, *labels):
        for label in labels:
            button = f"""[...(document.querySelector('dialog') ?? document).querySelectorAll('button')]
                .find(it => (it.ariaLabel ?? it.textContent).trim() == {label!r})"""
            expect(lambda: self.read(f"{button} ? {label!r} : null"), label)
            self.read(f"{button}.click()")

    def spot(self, column, row):
        box = self.read("document.querySelector('.sheet').getBoundingClientRect().toJSON()")
        return box["x"] + (column - 0.5) * box["width"] / 28, box["y"] + (row - 0.5) * box["height"] / 28

    def drag(self, start, end):
        for kind, place in ("Moved", start), ("Pressed", start), ("Moved", end), ("Released", end):
            x, y = self.spot(*place)
            self.call("Input.dispatchMouseEvent", type=f"mouse{kind}", x=x, y=y, button="left", clickCount=1)
        self.call("Input.dispatchMouseEvent", type="mouseMoved", x=1, y=1)

    def edit(self, column, row):
        self.drag((column, row), (column, row))

    def copy_link(self, label):
        """Presses the button, and returns the query of the address that it copies."""
        self.read("window.copied = null; navigator.clipboard.writeText = async text => { window.copied = text }")
        self.press(label)
        expect(lambda: self.read("!!window.copied"), True)
        return self.read("new URL(window.copied).search")

    def edits_made(self):
        return len(self.texts(".pips .spent"))

    def duel(self):
        return f"{' to '.join(self.texts('.figures strong'))}, edits: {self.edits_made()}"

    def balance(self):
        return "".join(self.texts(".balance h2"))
