"""Drives a real Chromium, for what a page test can't do, such as killing it or enlarging its text."""
import contextlib
import functools
import http.server
import json
import os
import shutil
import signal
import subprocess
import threading
import time

KEY_CODES = {"Tab": 9, "Enter": 13, "Escape": 27, " ": 32}


class Files(http.server.SimpleHTTPRequestHandler):
    def log_message(self, *_):
        pass


def serve_site():
    """Serves the built site until the script ends, and returns its address."""
    files = functools.partial(Files, directory=os.environ["SITE"])
    server = http.server.ThreadingHTTPServer(("127.0.0.1", 0), files)
    server.handle_error = lambda *_: None  # A killed browser drops its connections.
    threading.Thread(target=server.serve_forever, daemon=True).start()
    return f"http://127.0.0.1:{server.server_port}"


def until(condition, what):
    deadline = time.monotonic() + 60
    while not condition():
        assert time.monotonic() < deadline, f"gave up waiting for {what}"
        time.sleep(0.03)


class Chromium:
    """A browser with one tab. Leaving its `with` block kills it and all its processes."""

    def __init__(self, profile):
        program = os.environ.get("CHROME_PATH") or shutil.which("chromium")
        assert program, "put chromium on PATH, or set CHROME_PATH"
        flags = ["--headless", "--no-sandbox", "--no-first-run", f"--user-data-dir={profile}"]
        flags.append("--window-size=1280,1200")  # Then nothing scrolls from under a click.

        # It takes commands on descriptor 3, and answers on 4.
        shell = ["sh", "-c", 'exec "$@" 3<&0 4>&1 </dev/null >/dev/null 2>&1', "sh"]
        self.process = subprocess.Popen(
            [*shell, program, *flags, "--remote-debugging-pipe", "about:blank"],
            stdin=subprocess.PIPE,
            stdout=subprocess.PIPE,
            start_new_session=True,
        )
        self.unread, self.last_id, self.session = b"", 0, None
        tab = self.call("Target.createTarget", url="about:blank")
        self.session = self.call("Target.attachToTarget", flatten=True, **tab)["sessionId"]
        self.call("Page.enable")

    def __enter__(self):
        return self

    def __exit__(self, *_):
        with contextlib.suppress(ProcessLookupError):
            os.killpg(self.process.pid, signal.SIGKILL)
        self.process.wait()

    def quit(self):
        self.session = None
        self.send("Browser.close")
        self.process.wait(60)

    def send(self, method, **params):
        self.last_id += 1
        message = {"id": self.last_id, "method": method, "params": params}
        if self.session:
            message["sessionId"] = self.session
        self.process.stdin.write(json.dumps(message).encode() + b"\0")
        self.process.stdin.flush()

    def call(self, method, **params):
        self.send(method, **params)
        while True:
            while b"\0" not in self.unread:
                more = self.process.stdout.read1()
                assert more, "Chromium has gone"
                self.unread += more
            text, self.unread = self.unread.split(b"\0", 1)
            reply = json.loads(text)
            if reply.get("id") == self.last_id:
                assert "error" not in reply, reply
                return reply["result"]

    def evaluate(self, code):
        reply = self.call("Runtime.evaluate", expression=code, returnByValue=True)
        assert "exceptionDetails" not in reply, reply
        return reply["result"].get("value")

    def texts(self, selector):
        return self.evaluate(f"[...document.querySelectorAll({selector!r})].map(e => e.textContent)")

    def wait_for(self, selector):
        until(lambda: self.texts(selector), selector)

    def start_visit(self, address):
        """Returns once the old page has gone, which is before the new one has opened."""
        self.call("Page.navigate", url=address)

    def visit(self, address):
        self.start_visit(address)
        self.wait_for("#board")

    def press(self, *keys, waits=True):
        """Without `waits`, the keys go on coming however busy the page is, as a person's do."""
        dispatch = self.call if waits else self.send
        for key in keys:
            text = {"Enter": "\r"}.get(key, key if len(key) == 1 else "")
            which = {"key": key, "windowsVirtualKeyCode": KEY_CODES.get(key, 0)}
            dispatch("Input.dispatchKeyEvent", type="keyDown", text=text, **which)
            dispatch("Input.dispatchKeyEvent", type="keyUp", **which)

    def click(self, selector):
        """Clicks the middle of the first match, or the window's corner if there's none yet."""
        x, y = self.evaluate(f"""(element => {{
            const box = element?.getBoundingClientRect();
            return box ? [box.x + box.width / 2, box.y + box.height / 2] : [1, 1];
        }})(document.querySelector({selector!r}))""")
        for kind in ["mousePressed", "mouseReleased"]:
            self.call("Input.dispatchMouseEvent", type=kind, x=x, y=y, button="left", clickCount=1)
