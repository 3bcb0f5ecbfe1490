import test_tabs { BrowserTab, css, role, wait }
import ./visitor { fingerprint, hold, is_black_at, jaw, neck, open_studio, point_at, settle }

with test_tabs

fn chosen(tab: BrowserTab) -> List<Text> { tab.texts(css("[aria-pressed=true]")) }

test "shortcuts choose a sheet and a tool, but not while a title is typed" {
  tab = open_studio()
  tab.press("m")
  tab.press("2")
  expect chosen(tab) == ["Magenta", "Twist", "A hair apart"]
  tab.press("s")
  tab.type("Title", "cky 13 pfs")
  tab.click("Close")
  expect chosen(tab) == ["Magenta", "Twist", "A hair apart"] and tab.is_visible("Freeze")
}

// Takes hold of the jaw, and moves it 240 units to the right.
fn pull_by_keys(tab: BrowserTab) {
  point_at(tab, jaw)
  tab.press_in(css(".stage"), "space")
  for _ in 0..4 { tab.press("shift+right") }
  wait(1s)
}

test "the keyboard pulls a sheet and pins it" {
  tab = open_studio()
  pull_by_keys(tab)
  tab.press("p")
  tab.press("space")
  wait(2s)
  expect is_black_at(tab, neck) and tab.is_visible("Pull out 1 pin")
  tab.press_in("Pull out this black pin", "enter")
  expect tab.is_visible("No pins") and tab.count(css(".fingertip")) == 0
}

test "the keyboard's hand lets go on Escape, or when the focus leaves" {
  tab = open_studio()
  pull_by_keys(tab)
  expect tab.count(css(".fingertip")) == 1
  tab.press(each("escape", "tab"))
  wait(300ms)
  expect tab.count(css(".fingertip")) == 0
}

test "F freezes in the middle of a drag, and the moment outlasts the button" {
  set_time_limit(2m)
  tab = open_studio()
  before = fingerprint(tab)
  hold(tab, jaw, neck)
  tab.press("f")
  tab.pointer_up()
  wait(2s)
  expect is_black_at(tab, neck)
  tab.press("f")
  settle()
  expect fingerprint(tab) == before
}

test "a poster that's asked for in the middle of a drag leaves no hand behind" {
  tab = open_studio()
  hold(tab, jaw, neck)
  tab.press("s")
  tab.pointer_up()
  wait(500ms)
  expect tab.count(role(:dialog)) == 1
  tab.press("escape")
  expect tab.count(css(".fingertip")) == 0
}

test "the keys are listed" {
  tab = open_studio()
  tab.click("Keys")
  expect tab.has_text(role(:dialog), "Freeze or resume")
}

test "the keyboard twists a sheet by a quarter turn, even where the frame is near" {
  tab = open_studio()
  tab.click("Twist")
  tab.press_in(css(".stage"), "space")
  for _ in 0..9 { tab.press("shift+right") }
  wait(2s)
  expect tab.texts(css(".readings .ink-black dd")) == ["135.0°"]

  // Presses that go past the quarter turn don't have to be taken back. 440 units are 74.3°.
  for _ in 0..3 { tab.press("shift+right") }
  tab.press("shift+left")
  wait(2s)
  expect tab.texts(css(".readings .ink-black dd")) == ["119.3°"]
}

test "the sight follows a pull, even if Twist is chosen in the middle of it" {
  tab = open_studio()
  tab.press_in(css(".stage"), "space")
  tab.press("2")
  tab.press("shift+left")
  style = tab.attribute(css(".sight"), "style") else ""
  expect style.contains("left: 66%;") and style.contains("top: 25%;")
}

// What the desk reads once a drag of 540 units, to the left or the right, has been held for a
// while.
fn readings_after_a_drag(tool: Tool, key: Str, by_keys: Bool = false) -> List<Text> {
  tab = open_studio()
  tab.click(tool.label)
  if by_keys {
    point_at(tab, (750, 500))
    tab.press_in(css(".stage"), "space")
    for _ in 0..9 { tab.press("shift+{key}") }
    wait(1s)
  } else {
    hold(tab, (750, 500), (if key == "left" { 210 } else { 1290 }, 500))
  }

  wait(2s)
  readings = tab.texts(css(".readings dd, .bonds"))
  tab.close()
  readings
}

test "every tool does the same from the keyboard as from the mouse, inside the frame or past it" {
  set_time_limit(3m)
  (tool, key) = (each(Tool.all), each("left", "right"))
  expect readings_after_a_drag(tool, key, by_keys: true) == readings_after_a_drag(tool, key)
}
