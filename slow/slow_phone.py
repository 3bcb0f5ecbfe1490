#!/usr/bin/env python3
"""Taps 20 pins into the built page, on a phone whose processor is slowed eight times.

A page test can't slow the processor, so this drives Chromium itself. Run it from the project's top.
"""
import subprocess
import sys
import time

sys.dont_write_bytecode = True
sys.path.insert(0, "test")
from chromium import Tab, launch, serve


def count_pins(tab, address):
    tab.call("Emulation.setDeviceMetricsOverride", width=390, height=844, deviceScaleFactor=3, mobile=True)
    tab.call("Emulation.setTouchEmulationEnabled", enabled=True)
    tab.visit(address)
    tab.evaluate("document.querySelector('[role=switch]').click()")
    box = tab.evaluate("document.querySelector('.print').getBoundingClientRect().toJSON()")
    tab.call("Emulation.setCPUThrottlingRate", rate=8)
    for i in range(20):
        x, y = 120 + i % 5 * 190, 200 + i // 5 * 190
        tab.tap(box["x"] + x * box["width"] / 1000, box["y"] + y * box["width"] / 1000)
        time.sleep(1.5)
    return tab.evaluate("document.querySelectorAll('.pin').length")


def is_scrolled_by_a_tap(tab):
    """Taps where a frozen print hides a head. A page test's finger would scroll the page itself."""
    tab.evaluate("scrollTo(0, 300)")
    head = tab.evaluate("document.querySelector('.pin').getBoundingClientRect().toJSON()")
    tab.evaluate("document.querySelector('.freeze').click()")
    tab.evaluate("document.querySelector('.freeze').focus({preventScroll: true})")
    time.sleep(1)
    tab.tap(head["x"] + head["width"] / 2, head["y"] + head["height"] / 2)
    time.sleep(2)
    return tab.evaluate("scrollY") != 300


if __name__ == "__main__":
    subprocess.run(["stet", "build"], check=True)
    with launch() as browser:
        tab = Tab(browser)
        pins = count_pins(tab, serve("site/tmp/site"))
        assert not is_scrolled_by_a_tap(tab), "a tap scrolled the page"
    print(f"20 taps left {pins} pins.")
    raise SystemExit(pins != 20)
