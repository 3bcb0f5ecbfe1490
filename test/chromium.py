"""Drives Chromium for the scripts, which try what a page test can't."""
import contextlib
import functools
import http.server
import json
import os
import subprocess
import tempfile
import threading
import time


class Site(http.server.SimpleHTTPRequestHandler):
    def log_message(self, *_):
        pass


def serve(folder):
    server = http.server.ThreadingHTTPServer(("127.0.0.1", 0), functools.partial(Site, directory=folder))
    threading.Thread(target=server.serve_forever, daemon=True).start()
    return f"http://127.0.0.1:{server.server_port}/"


class Chromium:
    """It's driven by the DevTools protocol, which it reads on fd 3 and answers on fd 4."""

    def __init__(self, profile):
        program = os.environ.get("CHROME_PATH", "chromium")
        flags = ["--headless", "--no-sandbox", "--remote-debugging-pipe", f"--user-data-dir={profile}"]
        self.process = subprocess.Popen(
            ["sh", "-c", 'exec "$@" 3<&0 4>&1 </dev/null >/dev/null 2>&1', "sh", program, *flags],
            stdin=subprocess.PIPE, stdout=subprocess.PIPE, bufsize=0)
        self.unread, self.last_id = b"", 0

    def send(self, method, session={}, **params):
        self.last_id += 1
        message = {"id": self.last_id, "method": method, "params": params, **session}
        self.process.stdin.write(json.dumps(message).encode() + b"\0")

    def call(self, method, session={}, **params):
        self.send(method, session, **params)
        while True:
            while b"\0" not in self.unread:
                more = self.process.stdout.read(65536)
                assert more, "Chromium has gone"
                self.unread += more
            message, self.unread = self.unread.split(b"\0", 1)
            reply = json.loads(message)
            if reply.get("id") == self.last_id:
                assert "result" in reply, reply
                return reply["result"]


@contextlib.contextmanager
def launch():
    with tempfile.TemporaryDirectory(ignore_cleanup_errors=True) as profile:
        browser = Chromium(profile)
        try:
            yield browser
        finally:
            browser.send("Browser.close")
            browser.process.wait(30)


class Tab:
    """Each has a window of its own, so that none is hidden."""

    def __init__(self, browser):
        target = browser.call("Target.createTarget", url="about:blank", newWindow=True)
        session = browser.call("Target.attachToTarget", flatten=True, **target)
        self.send = functools.partial(browser.send, session=session)
        self.call = functools.partial(browser.call, session=session)

    def evaluate(self, script):
        reply = self.call("Runtime.evaluate", expression=script, returnByValue=True, awaitPromise=True)
        assert "exceptionDetails" not in reply, reply
        return reply["result"].get("value")

    def wait_until(self, condition):
        deadline = time.monotonic() + 60
        while not self.evaluate(f"Boolean({condition})"):
            assert time.monotonic() < deadline, f"this never came true: {condition}"
            time.sleep(0.1)

    def tap(self, x, y):
        self.send("Input.dispatchTouchEvent", type="touchStart", touchPoints=[{"x": x, "y": y}])
        time.sleep(0.08)
        self.call("Input.dispatchTouchEvent", type="touchEnd", touchPoints=[])

    def visit(self, address):
        """Loads the page without its opening pluck, and waits for the print and the shelf."""
        self.call("Emulation.setEmulatedMedia", features=[{"name": "prefers-reduced-motion", "value": "reduce"}])
        self.evaluate("document.body.replaceChildren()")
        self.call("Page.navigate", url=address)
        self.wait_until("document.querySelector('.print[width]') && document.querySelector('.shelf .hint, .shelf li')")
