// What a mouse and a finger do on a pin's head, and where one is hidden.
import test_tabs { BrowserTab, css, wait }
import ./point { Point, point }
import ./shelving { keep_study }
import ./visitor { open_phone, pin_a_pull, settle, tap_at }

with test_tabs

fn has_pins(tab: BrowserTab, count: Int) -> Bool {
  not tab.is_visible("Frozen") and tab.count(css(".pin")) == count
}

test "a tap that starts time leaves a hidden pin in, and a tap on its head then pulls it out" {
  set_time_limit(2m)
  tab = open_phone()
  tab.tap("Pin where I let go")
  pin_a_pull(tab, (500, 500), (600, 500))
  tab.tap("Pin where I let go")
  (tool, winds_back) = each(("Pull", false), ("Pull", true), ("Press", false))
  tab.tap(tool)
  if winds_back { tab.type("Wind back", "2") } else { tab.tap("Freeze") }
  tap_at(tab, (600, 500))
  wait(1s)
  expect has_pins(tab, 1)
  tap_at(tab, (600, 500))
  expect has_pins(tab, 0)
}

test "a tap on an opened study starts time, and leaves its pins in" {
  set_time_limit(2m)
  tab = open_phone()
  tab.tap("Bands")
  settle()
  name = keep_study(tab)
  wait(1s)
  for at in [(780, 246), (820, 246)] {
    tab.tap("Open {name}")
    expect tab.is_visible("Frozen")
    tap_at(tab, at)
    wait(1s)
    expect has_pins(tab, 2)
  }
}

// On a slow phone, that's the tap's own pin. slow/slow_phone.py tries that with a slow processor.
test "a tap leaves in a pin that arrives under the finger" {
  tab = open_phone()
  tab.tap("Pin where I let go")
  visitor.hold(tab, (500, 500), (600, 500))
  tab.pointer_up()
  tab.tap("Pin where I let go")
  wait(300ms)
  expect has_pins(tab, 0)
  visitor.finger_at(tab, (600, 500))
  wait(300ms)
  expect has_pins(tab, 1)
  tab.finger_up()
  wait(1s)
  expect has_pins(tab, 1)
}

// Pins a pull of black from the middle, and lets it settle.
fn pin_black(tab: BrowserTab) {
  tab.click("Pin where I let go")
  pin_a_pull(tab, (500, 500), (560, 500))
  settle()
}

fn black_head() -> Text { css(".pin.ink-black") }

// Where the black pin's head is, in pixels from the print's corner.
fn head_on(tab: BrowserTab) -> Point {
  (head, frame) = (tab.bounding_box(black_head()), tab.bounding_box(visitor.print()))
  point(head.x + head.width / 2.0 - frame.x, head.y + head.height / 2.0 - frame.y)
}

type Pointer = mouse | finger

// These two are given pixels from the print's corner.
fn Pointer.press(self, tab: BrowserTab, at: Point) {
  if self == :finger { return tab.finger_down(visitor.stage(), at.x, at.y) }
  tab.point_at(visitor.stage(), at.x, at.y)
  tab.pointer_down()
}

fn Pointer.move(self, tab: BrowserTab, to: Point) {
  if self == :finger { return tab.finger_move(visitor.stage(), to.x, to.y) }
  tab.point_at(visitor.stage(), to.x, to.y)
}

fn Pointer.release(self, tab: BrowserTab) {
  if self == :finger { tab.finger_up() } else { tab.pointer_up() }
}

fn Pointer.drag(self, tab: BrowserTab, from: Point, to: Point) {
  @press(tab, from)
  @move(tab, to)
  wait(1s)
  @release(tab)
  wait(1s)
}

fn Pointer.open(self) -> BrowserTab {
  if self == :finger { return open_phone() }
  tab = visitor.open_studio()
  tab.resize(1440, 900)
  tab
}

fn cling_report(tab: BrowserTab) -> Text { tab.texts(css(".bonds"))[0] }

test "a short rub from a pin's head bonds and leaves the pin in, and a click on it does neither" {
  set_time_limit(2m)
  tab = Pointer.mouse.open()
  pin_black(tab)
  head = head_on(tab)
  tab.click("Press")
  Pointer.mouse.drag(tab, head, point(570.0, 500.0) * visitor.scale(tab))
  expect has_pins(tab, 1) and head_on(tab) == head
  clinging = cling_report(tab)
  expect clinging.starts_with("Black clings at")

  // This side of the head is far enough from the rub for a press there to bond more.
  Pointer.mouse.press(tab, head - point(12.0, 0.0))
  Pointer.mouse.release(tab)
  expect has_pins(tab, 0) and cling_report(tab) == clinging
}

test "another sheet can be pulled from a pin's head, and pinned" {
  set_time_limit(2m)
  pointer = each(Pointer.all)
  tab = pointer.open()
  pin_black(tab)
  head = head_on(tab)
  tab.click("Cyan")
  pointer.drag(tab, head, point(560.0, 600.0) * visitor.scale(tab))
  expect has_pins(tab, 2) and head_on(tab) == head
  expect tab.bounding_box(css(".pin.ink-cyan")).y - tab.bounding_box(black_head()).y
    > 85.0 * visitor.scale(tab)
}
