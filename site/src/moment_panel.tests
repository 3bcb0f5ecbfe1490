import test_tabs { wait }
import ./visitor { fingerprint, hold, is_black_at, jaw, neck, open_studio, settle }

with test_tabs

test "freezing stops a swing, and resuming finishes it" {
  set_time_limit(2m)
  tab = open_studio()
  before = fingerprint(tab)
  hold(tab, jaw, neck)
  tab.pointer_up()
  wait(300ms)
  tab.click("Freeze")
  frozen = fingerprint(tab)
  wait(2s)
  expect tab.is_visible("Frozen") and fingerprint(tab) == frozen and frozen != before
  tab.click("Resume")
  settle()
  expect not tab.is_visible("Frozen") and fingerprint(tab) == before
}

test "a pull that's long over can be wound back to" {
  set_time_limit(2m)
  tab = open_studio()
  before = fingerprint(tab)
  expect tab.is_disabled("Wind back")
  hold(tab, jaw, neck)
  tab.pointer_up()
  settle()
  expect tab.value("Wind back") == tab.attribute("Wind back", "max")

  // At ten frames a second, the sixth moment is partway through the second that it was held for.
  tab.type("Wind back", "6")
  expect is_black_at(tab, neck) and tab.is_visible("Frozen")
  tab.type("Wind back", "0")
  expect fingerprint(tab) == before
  tab.type("Wind back", "6")
  tab.click("Resume")
  expect fingerprint(tab) == before
}

test "taking hold of a frozen print starts time again" {
  tab = open_studio()
  tab.click("Freeze")
  hold(tab, jaw, neck)
  expect tab.is_visible("Freeze") and is_black_at(tab, neck)
}
