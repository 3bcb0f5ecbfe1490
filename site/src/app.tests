import test_tabs { wait }
import ./visitor { fingerprint, hold, is_black_at, jaw, neck, open_studio, pupil, settle }

with test_tabs

test "the page shows the parrot's black pupil and jaw, and its red neck" {
  tab = open_studio()
  expect is_black_at(tab, pupil) and is_black_at(tab, jaw) and not is_black_at(tab, neck)
}

test "pulling black carries the jaw along, and the print shivers back to just what it was" {
  set_time_limit(2m)
  tab = open_studio()
  before = fingerprint(tab)
  hold(tab, jaw, neck)
  expect is_black_at(tab, neck) and not is_black_at(tab, pupil)
  tab.pointer_up()
  wait(1s)
  expect fingerprint(tab) != before
  settle()
  expect fingerprint(tab) == before
}

test "pulling another sheet leaves the black where it is" {
  tab = open_studio()
  before = fingerprint(tab)
  tab.click("Yellow")
  hold(tab, jaw, neck)
  expect fingerprint(tab) != before
  expect is_black_at(tab, pupil) and not is_black_at(tab, neck)
}

test "dragging to the right twists the sheet clockwise" {
  tab = open_studio()
  tab.click("Twist")

  // A quarter turn about this point takes the jaw from its left to above it.
  hold(tab, (485, 465), (990, 465))
  expect is_black_at(tab, (485, 325)) and not is_black_at(tab, (485, 605))
}

test "a click flicks the sheet, which then settles" {
  set_time_limit(2m)
  tab = open_studio()
  before = fingerprint(tab)
  tab.click(visitor.print())
  wait(300ms)
  expect fingerprint(tab) != before
  settle()
  expect fingerprint(tab) == before
}

test "a touch that's interrupted lets go of its sheet" {
  set_time_limit(2m)
  tab = open_studio()
  before = fingerprint(tab)
  tab.finger_down(visitor.print(), 300.0, 300.0)
  tab.finger_move(visitor.print(), 400.0, 350.0)
  wait(1s)
  expect fingerprint(tab) != before
  tab.cancel_touch()
  settle()
  expect fingerprint(tab) == before
}

test "random clicks and keys don't break the page" {
  set_time_limit(3m)
  open_studio().run_random_steps(60)
}

test "a slow device gets a smaller print while it moves, and a sharp one when it's frozen" {
  tab = open_studio()
  tab.resize(1280, 800, pixel_ratio: 2.0)
  wait(300ms)
  expect tab.attribute(visitor.print(), "width") == "1472"
  hold(tab, jaw, neck)
  expect tab.attribute(visitor.print(), "width") == "800" and is_black_at(tab, neck)
  tab.press("f")
  expect tab.attribute(visitor.print(), "width") == "1472" and is_black_at(tab, neck)
}

test "a still print has a pixel for each of the screen's, up to 1,600 across" {
  set_time_limit(2m)
  tab = visitor.open_laptop()
  wait(300ms)
  expect tab.bounding_box(visitor.print()).width == 836.0
  expect tab.attribute(visitor.print(), "width") == "836"
  for (width, height, ratio) in [(1440, 900, 2.0), (2560, 1440, 2.0)] {
    tab.resize(width, height, pixel_ratio: ratio)
    wait(300ms)
    expect tab.bounding_box(visitor.print()).width * ratio > 1600.0
    expect tab.attribute(visitor.print(), "width") == "1600"
  }
}
