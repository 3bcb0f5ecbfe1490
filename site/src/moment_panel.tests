import test_tabs { BrowserTab, css, wait }
import ./ink { Ink }
import ./rig { Rig }
import ./visitor { fingerprint, hold, is_black_at, jaw, neck, open_studio, settle, shows }

with test_tabs

test "freezing stops a swing, and resuming finishes it" {
  set_time_limit(2m)
  tab = open_studio()
  before = fingerprint(tab)
  hold(tab, jaw, neck)
  tab.pointer_up()
  wait(300ms)
  tab.click("Freeze")
  frozen = fingerprint(tab)
  wait(2s)
  expect tab.is_visible("Frozen") and fingerprint(tab) == frozen and frozen != before
  tab.click("Resume")
  settle()
  expect not tab.is_visible("Frozen") and fingerprint(tab) == before
}

test "a pull that's long over can be wound back to" {
  set_time_limit(2m)
  tab = open_studio()
  before = fingerprint(tab)
  expect tab.is_disabled("Wind back")
  hold(tab, jaw, neck)
  tab.pointer_up()
  settle()
  expect tab.value("Wind back") == tab.attribute("Wind back", "max")

  // At ten frames a second, the sixth moment is partway through the second that it was held for.
  tab.type("Wind back", "6")
  expect is_black_at(tab, neck) and tab.is_visible("Frozen")
  tab.type("Wind back", "0")
  expect fingerprint(tab) == before
  tab.type("Wind back", "6")
  tab.click("Resume")
  expect fingerprint(tab) == before
}

test "taking hold of a frozen print starts time again" {
  tab = open_studio()
  tab.click("Freeze")
  hold(tab, jaw, neck)
  expect tab.is_visible("Freeze") and is_black_at(tab, neck)
}

fn chosen_angles(tab: BrowserTab) -> List<Text> { tab.texts(css(".angles [aria-pressed=true]")) }
fn lifted(tab: BrowserTab) -> List<Text> { tab.texts(css(".tile.lifted b")) }

fn caption(tab: BrowserTab) -> Text {
  tab.click("Poster")
  words = tab.name_of(css(".poster canvas"))
  tab.click("Close")
  words
}

fn pluck_cyan(tab: BrowserTab) {
  tab.click("Cyan")
  hold(tab, (500, 500), (560, 500))
  tab.pointer_up()
}

// At ten frames a second, this is a moment just after `pluck_cyan` has let go.
const in_the_swing = 9

test "a moment keeps its angles through a trick that sets others" {
  set_time_limit(2m)
  tab = open_studio()
  tab.click("Fanned")
  pluck_cyan(tab)
  wait(2s)
  tab.type("Wind back", "{in_the_swing}")
  seen = fingerprint(tab)
  expect not shows(tab, Rig().snapshots(), Ink.all, :fanned)
  tab.click("Resume")
  tab.click("Ripples")
  wait(1s)

  tab.type("Wind back", "{in_the_swing}")
  expect fingerprint(tab) == seen and chosen_angles(tab) == ["Fanned"]
  expect caption(tab) == "A poster in Cyan 41.0°, Magenta 49.0°, Yellow 37.0°, Black 45.0°"
  tab.click("Resume")
  expect chosen_angles(tab) == ["A hair apart"]
}

test "lifting a sheet in the past changes what's on show and the present, but not the moment" {
  set_time_limit(3m)
  tab = open_studio()
  pluck_cyan(tab)
  settle()
  tab.type("Wind back", "{in_the_swing}")
  seen = fingerprint(tab)
  tab.click("Resume")
  tab.click("Printer’s")
  tab.click("Lift yellow off")

  tab.type("Wind back", "{in_the_swing}")
  expect fingerprint(tab) == seen and lifted(tab).is_empty()
  expect caption(tab) == "A poster in Cyan 44.7°, Magenta 45.3°, Yellow 44.5°, Black 45.0°"

  tab.click("Lift black off")
  expect not is_black_at(tab, visitor.pupil) and lifted(tab) == ["Black"]
  expect caption(tab) == "A poster in Cyan 44.7°, Magenta 45.3°, Yellow 44.5°"

  tab.type("Wind back", "{in_the_swing + 1}")
  tab.type("Wind back", "{in_the_swing}")
  expect fingerprint(tab) == seen and lifted(tab).is_empty()

  tab.click("Resume")
  expect shows(tab, Rig().snapshots(), [:cyan, :magenta], :printers)
  expect tab.texts(css(".readings dd")) == ["15.0°", "75.0°", "lifted", "lifted"]
}

test "a still print that's given other angles is a new moment" {
  tab = open_studio()
  tab.click("Fanned")
  wait(1s)
  tab.click("Printer’s")
  expect tab.attribute("Wind back", "max") == "2"
  tab.type("Wind back", "1")
  expect shows(tab, Rig().snapshots(), Ink.all, :fanned)
  tab.type("Wind back", "0")
  expect visitor.shows_flat_sheets(tab)
}

test "a moment is stacked as the present is" {
  tab = open_studio()
  tab.click("Fanned")
  tab.drag("Move Cyan", "Move Black")
  tab.type("Wind back", "0")
  expect tab.texts(css(".tile b")) == ["Magenta", "Yellow", "Black", "Cyan"]
  expect caption(tab) == "A poster in Magenta 45.3°, Yellow 44.5°, Black 45.0°, Cyan 44.7°"
}

test "choosing a sheet that was lifted in the past puts it back in the picture on show" {
  tab = open_studio()
  tab.click("Lift black off")
  tab.click("Put black back")
  tab.type("Wind back", "1")
  expect lifted(tab) == ["Black"] and not is_black_at(tab, visitor.pupil)
  tab.click("Black")
  expect lifted(tab).is_empty() and is_black_at(tab, visitor.pupil)
}
