import test_tabs { BrowserTab, css, wait }
import ./visitor {
  fingerprint, heads_on, hold, jaw, neck, open_studio, pin_a_pull, press_at, settle,
  strain_the_cling,
}

with test_tabs

test "pulling out all the pins can be undone" {
  set_time_limit(3m)
  tab = open_studio()
  tab.click("Pin where I let go")
  for (from, to) in [((150, 150), (100, 100)), ((850, 850), (900, 900)), (jaw, neck)] {
    pin_a_pull(tab, from, to)
  }

  settle()
  (pins, print) = (heads_on(tab), fingerprint(tab))
  tab.click("Pull out 3 pins")
  wait(3s)
  expect tab.is_visible("No pins") and fingerprint(tab) != print
  expect tab.is_visible("3 pins were pulled out.")
  tab.click("Undo")
  expect heads_on(tab) == pins and fingerprint(tab) == print
  wait(1s)
  expect heads_on(tab) == pins and fingerprint(tab) == print
  expect not tab.is_visible("Redo")
}

// A table with some cling, and a pin that's well away from it.
fn pressed_and_pinned() -> BrowserTab {
  tab = open_studio()
  press_at(tab, (800, 200))
  tab.click("Pin where I let go")
  pin_a_pull(tab, (200, 800), (220, 800))
  tab
}

test "the offer lasts ten seconds" {
  set_time_limit(2m)
  tab = pressed_and_pinned()
  tab.click("Pull out 1 pin")
  wait(9900ms)
  expect tab.is_visible("1 pin was pulled out.") and tab.is_visible("Undo")
  wait(1s)
  expect not tab.is_visible("Undo")
}

test "there's no Undo for a pin that's pulled out by its head, or for a trick's own pins" {
  set_time_limit(2m)
  tab = pressed_and_pinned()
  tab.click("Pull out this black pin")
  expect tab.is_visible("No pins") and not tab.is_visible("Undo")

  shown = open_studio()
  shown.click("Bands")
  wait(3500ms)
  shown.click("Pull out 2 pins")
  expect shown.is_visible("No pins") and not shown.is_visible("Undo")
}

test "cling that was there all along is no reason for a Redo" {
  tab = pressed_and_pinned()
  tab.click("Pull out 1 pin")
  wait(1s)
  tab.click("Undo")
  expect tab.is_visible("Pull out 1 pin") and tab.is_visible("Black clings at 37 spots")
  expect not tab.is_visible("Redo")
}

test "newer pins that Undo pulls out can be had back" {
  set_time_limit(2m)
  tab = pressed_and_pinned()
  older = heads_on(tab)
  tab.click("Pull out 1 pin")
  pin_a_pull(tab, (200, 200), (220, 200))
  pin_a_pull(tab, (800, 800), (820, 800))
  newer = heads_on(tab)
  tab.click("Undo")
  expect heads_on(tab) == older
  expect tab.is_visible("Undo pulled out your newer pins.")
  tab.click("Redo")
  expect heads_on(tab) == newer and tab.is_visible("1 pin was pulled out.")
  tab.click("Undo")
  expect heads_on(tab) == older
}

test "newer cling that Undo clears can be had back" {
  tab = pressed_and_pinned()
  tab.click("Pull out 1 pin")
  press_at(tab, (200, 200))
  tab.click("Undo")
  expect tab.is_visible("Black clings at 37 spots")
  expect tab.is_visible("Undo cleared your newer pins and cling.")
  tab.click("Redo")
  expect tab.is_visible("Black clings at 74 spots") and tab.is_visible("No pins")
}

test "a hand keeps its hold as the pins come out, and isn't brought back with them" {
  tab = pressed_and_pinned()
  hold(tab, (200, 200), (220, 200))
  tab.press_in("Pull out 1 pin", "enter")
  wait(300ms)
  expect tab.is_visible("No pins") and tab.count(css(".fingertip")) == 1
  tab.press_in("Undo", "enter")
  wait(300ms)
  expect tab.is_visible("Pull out 1 pin") and tab.count(css(".fingertip")) == 0
}

test "Undo brings back a pin that was still on its way in" {
  tab = pressed_and_pinned()
  hold(tab, (200, 200), (220, 200))
  tab.pointer_up()
  tab.click("Pull out 1 pin")
  wait(1s)
  expect tab.is_visible("No pins")
  tab.click("Undo")
  wait(1s)
  expect tab.is_visible("Pull out 2 pins")
}

test "pulling out a pin parts no cling that's strong enough for the swing" {
  set_time_limit(3m)
  tab = open_studio()
  strain_the_cling(tab)
  tab.click(each("Pull out 1 pin", "Pull out this black pin"))
  settle()
  expect tab.is_visible("No pins") and tab.is_visible("Black clings at 37 spots")
}

test "of the controls that keep the table, only the slider parts cling that's under strain" {
  set_time_limit(3m)
  tab = open_studio()
  strain_the_cling(tab)
  tab.drag("Move Cyan", "Move Black")
  tab.type("Wind back", "3")
  for labels in [
    ["Resume", "Freeze", "Resume", "Twist", "Press", "Pull", "Pin where I let go"],
    ["Lift yellow off", "Put yellow back", "Cyan", "Black", "Fanned"],
    ["Poster", "Close", "Keys", "Close", "Start over", "Undo", "Pull out 1 pin", "Undo"],
  ] {
    for label in labels {
      tab.click(label)
      wait(200ms)
    }

    expect tab.is_visible("Black clings at 37 spots")
  }

  tab.type("Cling", "1")
  wait(1s)
  expect tab.is_visible("Black is free")
}
