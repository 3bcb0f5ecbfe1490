#!/usr/bin/env python3
"""Two tabs keep a study at one instant, before either has seen the other's, and neither is lost.

A page test can't do that, since each of its steps waits for the browser's storage.
"""
import os
import sys
import time

sys.dont_write_bytecode = True
from chromium import Tab, launch, serve

# Keeps the storage busy, so that both tabs' looks at the shelf queue up ahead of either's write.
HOLD_UP_STORAGE = """(async () => {
  window.isHeldUp = true
  for (const {name} of await indexedDB.databases()) {
    const base = await new Promise(done => indexedDB.open(name).onsuccess = event => done(event.target.result))
    const stores = [...base.objectStoreNames]
    const store = base.transaction(stores, "readwrite").objectStore(stores[0])
    const stayBusy = () => { if (isHeldUp) store.count().onsuccess = stayBusy }
    stayBusy()
  }
})()"""


def click(tab, label):
    tab.evaluate(f"[...document.querySelectorAll('button')].find(it => it.textContent == '{label}').click()")


def texts(tab, selector):
    return tab.evaluate(f"[...document.querySelectorAll('{selector}')].map(it => it.textContent)")


def angles_of_study(tab, place):
    click(tab, "Printer’s")
    tab.wait_until("document.querySelector('.angles [aria-pressed=true]').textContent == 'Printer’s'")
    tab.evaluate(f"document.querySelectorAll('.shelf [aria-label^=Open]')[{place}].click()")
    tab.wait_until("document.querySelector('.angles [aria-pressed=true]').textContent != 'Printer’s'")
    return texts(tab, ".angles [aria-pressed=true]")[0]


with launch() as browser:
    address = serve(os.environ["SITE"])
    first, second = tabs = Tab(browser), Tab(browser)
    for tab in tabs:
        tab.call("Emulation.setDeviceMetricsOverride", width=1440, height=900, deviceScaleFactor=1, mobile=False)
        tab.visit(address)
    click(second, "Fanned")

    first.evaluate(HOLD_UP_STORAGE)
    for tab in tabs:
        click(tab, "Keep")
    time.sleep(3)
    first.evaluate("isHeldUp = false")
    for tab in tabs:
        tab.wait_until("document.querySelector('.toasts').textContent.includes('is on the shelf')")

    first.visit(address)
    names = texts(first, ".shelf li b")
    assert names == ["Study 1", "Study 1"], names
    angles = sorted(angles_of_study(first, place) for place in range(2))
    assert angles == ["A hair apart", "Fanned"], angles
