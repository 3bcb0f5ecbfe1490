import test_tabs { css, open_tab, wait }
import ./visitor { fingerprint, hold, is_black_at, jaw, neck, open_studio }

with test_tabs

test "the page opens with a pluck, unless the visitor has asked for less motion" {
  tab = open_tab("/")
  tab.set_frame_rate(10)
  wait(500ms)
  expect tab.count(css(".fingertip")) == 1
  wait(2s)
  expect tab.count(css(".fingertip")) == 0

  calm = open_studio()
  wait(500ms)
  expect calm.count(css(".fingertip")) == 0
}

test "a trick sets the table for itself, and leaves its pins" {
  tab = open_studio()
  tab.click("Printer’s")
  tab.click("Lift cyan off")
  tab.click("Rosettes")
  wait(3500ms)
  expect tab.attribute("A hair apart", "aria-pressed") == "true"
  expect tab.is_visible("Pull out 3 pins") and tab.is_visible("Pull out this cyan pin")

  // Those pins aren't the visitor's work, so the next trick clears them without a word.
  tab.click("Bands")
  expect tab.is_visible("No pins") and not tab.is_visible("Undo")
}

test "starting over flattens the sheets at once, and Undo brings the pinned work back" {
  tab = open_studio()
  before = fingerprint(tab)
  tab.click("Start over")
  expect not tab.is_visible("Undo")

  tab.click("Pin where I let go")
  hold(tab, jaw, neck)
  tab.pointer_up()
  wait(1s)
  tab.click("Start over")
  wait(300ms)
  expect fingerprint(tab) == before and tab.is_visible("No pins")
  tab.click("Undo")
  wait(300ms)
  expect is_black_at(tab, neck) and tab.is_visible("Pull out 1 pin")
}
