#!/usr/bin/env python3
"""Taps 20 pins into the built page, on a phone whose processor is slowed eight times.

A page test can't slow the processor, so this drives Chromium itself. Run it from the project's top.
"""
import functools
import http.server
import json
import os
import subprocess
import tempfile
import threading
import time


class Site(http.server.SimpleHTTPRequestHandler):
    def log_message(self, *_):
        pass


class Chromium:
    """One tab, driven by the DevTools protocol, which Chromium reads on fd 3 and answers on fd 4."""

    def __init__(self, profile):
        program = os.environ.get("CHROME_PATH", "chromium")
        flags = ["--headless", "--no-sandbox", "--remote-debugging-pipe", f"--user-data-dir={profile}"]
        self.process = subprocess.Popen(
            ["sh", "-c", 'exec "$@" 3<&0 4>&1 </dev/null >/dev/null 2>&1', "sh", program, *flags],
            stdin=subprocess.PIPE, stdout=subprocess.PIPE, bufsize=0)
        self.unread, self.last_id, self.session = b"", 0, {}
        tab = self.call("Target.createTarget", url="about:blank")
        self.session = self.call("Target.attachToTarget", flatten=True, **tab)

    def send(self, method, **params):
        self.last_id += 1
        message = {"id": self.last_id, "method": method, "params": params, **self.session}
        self.process.stdin.write(json.dumps(message).encode() + b"\0")

    def call(self, method, **params):
        self.send(method, **params)
        while True:
            while b"\0" not in self.unread:
                more = self.process.stdout.read(65536)
                assert more, "Chromium has gone"
                self.unread += more
            message, self.unread = self.unread.split(b"\0", 1)
            reply = json.loads(message)
            if reply.get("id") == self.last_id:
                assert "result" in reply, reply
                return reply["result"]

    def evaluate(self, script):
        reply = self.call("Runtime.evaluate", expression=script, returnByValue=True, awaitPromise=True)
        return reply["result"].get("value")

    def tap(self, x, y):
        self.send("Input.dispatchTouchEvent", type="touchStart", touchPoints=[{"x": x, "y": y}])
        time.sleep(0.08)
        self.call("Input.dispatchTouchEvent", type="touchEnd", touchPoints=[])

    def visit(self, address):
        self.call("Emulation.setEmulatedMedia", features=[{"name": "prefers-reduced-motion", "value": "reduce"}])
        self.call("Page.navigate", url=address)
        time.sleep(4)

    def close(self):
        self.send("Browser.close")
        self.process.wait(30)


def serve(folder):
    server = http.server.ThreadingHTTPServer(("127.0.0.1", 0), functools.partial(Site, directory=folder))
    threading.Thread(target=server.serve_forever, daemon=True).start()
    return f"http://127.0.0.1:{server.server_port}/"


def count_pins(browser, address):
    browser.call("Emulation.setDeviceMetricsOverride", width=390, height=844, deviceScaleFactor=3, mobile=True)
    browser.call("Emulation.setTouchEmulationEnabled", enabled=True)
    browser.visit(address)
    browser.evaluate("document.querySelector('[role=switch]').click()")
    box = browser.evaluate("document.querySelector('.print').getBoundingClientRect().toJSON()")
    browser.call("Emulation.setCPUThrottlingRate", rate=8)
    for i in range(20):
        x, y = 120 + i % 5 * 190, 200 + i // 5 * 190
        browser.tap(box["x"] + x * box["width"] / 1000, box["y"] + y * box["width"] / 1000)
        time.sleep(1.5)
    return browser.evaluate("document.querySelectorAll('.pin').length")


def is_scrolled_by_a_tap(browser):
    """Taps where a frozen print hides a head. A page test's finger would scroll the page itself."""
    browser.evaluate("scrollTo(0, 300)")
    head = browser.evaluate("document.querySelector('.pin').getBoundingClientRect().toJSON()")
    browser.evaluate("document.querySelector('.freeze').click()")
    browser.evaluate("document.querySelector('.freeze').focus({preventScroll: true})")
    time.sleep(1)
    browser.tap(head["x"] + head["width"] / 2, head["y"] + head["height"] / 2)
    time.sleep(2)
    return browser.evaluate("scrollY") != 300


if __name__ == "__main__":
    subprocess.run(["stet", "build"], check=True)
    with tempfile.TemporaryDirectory(ignore_cleanup_errors=True) as profile:
        browser = Chromium(profile)
        try:
            pins = count_pins(browser, serve("site/tmp/site"))
            assert not is_scrolled_by_a_tap(browser), "a tap scrolled the page"
        finally:
            browser.close()
    print(f"20 taps left {pins} pins.")
    raise SystemExit(pins != 20)
