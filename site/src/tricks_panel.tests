import test_tabs { BrowserTab, css, open_tab, wait }
import ./visitor { fingerprint, heads_on, hold, is_black_at, jaw, neck, open_studio }

with test_tabs

test "the page opens with a pluck, unless the visitor has asked for less motion" {
  tab = open_tab("/")
  tab.set_frame_rate(10)
  wait(500ms)
  expect tab.count(css(".fingertip")) == 1
  wait(2s)
  expect tab.count(css(".fingertip")) == 0

  calm = open_studio()
  wait(500ms)
  expect calm.count(css(".fingertip")) == 0
}

test "a trick sets the table for itself, and leaves its pins" {
  tab = open_studio()
  tab.click("Printer’s")
  tab.click("Lift cyan off")
  tab.click("Rosettes")
  wait(3500ms)
  expect tab.attribute("A hair apart", "aria-pressed") == "true"
  expect tab.is_visible("Pull out 3 pins") and tab.is_visible("Pull out this cyan pin")

  // Those pins aren't the visitor's work, so the next trick clears them without a word.
  tab.click("Bands")
  expect tab.is_visible("No pins") and not tab.is_visible("Undo")
}

test "starting over flattens the sheets at once, and Undo brings the pinned work back" {
  tab = open_studio()
  before = fingerprint(tab)
  tab.click("Start over")
  expect not tab.is_visible("Undo")

  tab.click("Pin where I let go")
  hold(tab, jaw, neck)
  tab.pointer_up()
  wait(1s)
  tab.click("Start over")
  wait(300ms)
  expect fingerprint(tab) == before and tab.is_visible("No pins")
  tab.click("Undo")
  wait(300ms)
  expect is_black_at(tab, neck) and tab.is_visible("Pull out 1 pin")
}

// All that the desk says about the table, and where the pins are on it.
fn desk_of(tab: BrowserTab) -> List<Text> {
  tab.texts(css(".tile b"))
    + tab.texts(css(".tile.lifted b"))
    + tab.texts(css("[aria-pressed=true]"))
    + [tab.value("Cling")]
    + tab.texts(css(".bonds"))
    + heads_on(tab).map(head => "{head.x}, {head.y}")
}

test "Undo brings back the order, the lifted sheets, the angles, the cling and the sheet in hand" {
  set_time_limit(3m)
  tab = open_studio()
  tab.drag("Move Cyan", "Move Black")
  tab.click("Lift yellow off")
  tab.click("Fanned")
  tab.type("Cling", "9")
  tab.click("Cyan")
  tab.click("Press")
  hold(tab, (500, 500), (500, 500))
  tab.pointer_up()
  tab.click("Pull")
  tab.click("Pin where I let go")
  hold(tab, (500, 500), (560, 500))
  tab.pointer_up()
  visitor.settle()
  (desk, print) = (desk_of(tab), fingerprint(tab))
  expect desk[..10] == [
    "Magenta",
    "Yellow",
    "Black",
    "Cyan",
    "Yellow",
    "Cyan",
    "Pull",
    "Fanned",
    "9",
    "Cyan clings at 37 spots",
  ]

  // Starting over keeps the angles and the slider, so they're changed by hand before the Undo.
  tab.click(each("Bands", "Start over"))
  tab.click("Printer’s")
  tab.type("Cling", "2")
  tab.click("Magenta")
  wait(1s)
  expect tab.is_visible("Magenta is free") and fingerprint(tab) != print
  tab.click("Undo")
  wait(1s)
  expect desk_of(tab) == desk and fingerprint(tab) == print
}

test "cling alone is worth an Undo, and still is once it's been brought back" {
  tab = open_studio()
  tab.click("Press")
  hold(tab, (500, 500), (500, 500))
  tab.pointer_up()
  for _ in 0..2 {
    tab.click("Start over")
    expect tab.is_visible("Black is free")
    tab.click("Undo")
    wait(1s)
    expect tab.is_visible("Black clings at 37 spots")
  }
}

test "Undo doesn't bring back a hand that was down when the table was cleared" {
  tab = open_studio()
  tab.click("Press")
  hold(tab, (500, 500), (500, 500))
  tab.pointer_up()
  tab.click("Pull")
  hold(tab, (200, 800), (220, 800))
  expect tab.count(css(".fingertip")) == 1
  tab.press_in("Start over", "enter")
  tab.pointer_up()
  tab.click("Undo")
  wait(300ms)
  expect tab.count(css(".fingertip")) == 0 and tab.is_visible("Black clings at 37 spots")
}

test "work that's done between starting over and Undo can be had back too" {
  tab = open_studio()
  tab.click("Pin where I let go")
  hold(tab, jaw, neck)
  tab.pointer_up()
  wait(1s)
  tab.click("Start over")
  tab.click("Press")
  hold(tab, (500, 500), (500, 500))
  tab.pointer_up()
  tab.click("Undo")
  wait(1s)
  expect tab.is_visible("Pull out 1 pin") and tab.is_visible("Black is free")
  tab.click("Redo")
  wait(1s)
  expect tab.is_visible("No pins") and tab.is_visible("Black clings at 37 spots")
  tab.click("Undo")
  expect tab.is_visible("Pull out 1 pin") and tab.is_visible("Black is free")
}

test "whichever button on the desk takes pins away, Undo brings each back where it was" {
  set_time_limit(3m)
  tab = open_studio()
  tab.click("Pin where I let go")
  for (ink, from, to) in [("Cyan", (200, 200), (150, 250)), ("Black", jaw, neck)] {
    tab.click(ink)
    hold(tab, from, to)
    tab.pointer_up()
    wait(1s)
  }

  pins = heads_on(tab)
  var undone = List<Text>()
  for label in tab.texts(css(".smooth button, .tools button, .tricks button, .angles button")) {
    tab.click(label)
    if tab.count(css(".pin")) < 2 {
      wait(300ms)
      expect tab.is_visible("Undo")
      tab.click("Undo")
      undone.push(label)
    }

    expect heads_on(tab) == pins
  }

  expect undone
    == ["Smooth black", "Pull out 2 pins", "Start over"] + Trick.all.map(trick => "{trick.label}")
}
