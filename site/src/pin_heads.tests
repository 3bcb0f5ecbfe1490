// What a mouse and a finger do on a pin's head, and where one is hidden.
import test_tabs { BrowserTab, css, wait }
import ./shelving { keep_study }
import ./visitor { open_phone, pin_a_pull, settle, tap_at }

with test_tabs

fn has_pins(tab: BrowserTab, count: Int) -> Bool {
  not tab.is_visible("Frozen") and tab.count(css(".pin")) == count
}

test "a tap that starts time leaves a hidden pin in, and a tap on its head then pulls it out" {
  set_time_limit(2m)
  tab = open_phone()
  tab.tap("Pin where I let go")
  pin_a_pull(tab, (500, 500), (600, 500))
  tab.tap("Pin where I let go")
  (tool, winds_back) = each(("Pull", false), ("Pull", true), ("Press", false))
  tab.tap(tool)
  if winds_back { tab.type("Wind back", "2") } else { tab.tap("Freeze") }
  tap_at(tab, (600, 500))
  wait(1s)
  expect has_pins(tab, 1)
  tap_at(tab, (600, 500))
  expect has_pins(tab, 0)
}

test "a tap on an opened study starts time, and leaves its pins in" {
  set_time_limit(2m)
  tab = open_phone()
  tab.tap("Bands")
  settle()
  name = keep_study(tab)
  wait(1s)
  for at in [(780, 246), (820, 246)] {
    tab.tap("Open {name}")
    expect tab.is_visible("Frozen")
    tap_at(tab, at)
    wait(1s)
    expect has_pins(tab, 2)
  }
}

// On a slow phone, that's the tap's own pin. slow/slow_phone.py tries that with a slow processor.
test "a tap leaves in a pin that arrives under the finger" {
  tab = open_phone()
  tab.tap("Pin where I let go")
  visitor.hold(tab, (500, 500), (600, 500))
  tab.pointer_up()
  tab.tap("Pin where I let go")
  wait(300ms)
  expect has_pins(tab, 0)
  visitor.finger_at(tab, (600, 500))
  wait(300ms)
  expect has_pins(tab, 1)
  tab.finger_up()
  wait(1s)
  expect has_pins(tab, 1)
}
