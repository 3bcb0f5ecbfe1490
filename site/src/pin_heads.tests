// What a mouse and a finger do on a pin's head, and where one is hidden.
import random
import test_tabs { BrowserTab, css, wait }
import ./ink { Ink }
import ./point { Point, point }
import ./shelving { distance_between, keep_and_read, keep_study }
import ./tool { Tool }
import ./visitor { head_of, open_phone, pin_a_pull, settle, tap_at }

with test_tabs

fn has_pins(tab: BrowserTab, count: Int) -> Bool {
  not tab.is_visible("Frozen") and tab.count(css(".pin")) == count
}

test "a tap that starts time leaves a hidden pin in, and a tap on its head then pulls it out" {
  set_time_limit(2m)
  tab = open_phone()
  tab.tap("Pin where I let go")
  pin_a_pull(tab, (500, 500), (600, 500))
  tab.tap("Pin where I let go")
  (tool, winds_back) = each(("Pull", false), ("Pull", true), ("Press", false))
  tab.tap(tool)
  if winds_back { tab.type("Wind back", "2") } else { tab.tap("Freeze") }
  tap_at(tab, (600, 500))
  wait(1s)
  expect has_pins(tab, 1)
  tap_at(tab, (600, 500))
  expect has_pins(tab, 0)
}

test "a tap on an opened study starts time, and leaves its pins in" {
  set_time_limit(2m)
  tab = open_phone()
  tab.tap("Bands")
  settle()
  name = keep_study(tab)
  wait(1s)
  for at in [(780, 246), (820, 246)] {
    tab.tap("Open {name}")
    expect tab.is_visible("Frozen")
    tap_at(tab, at)
    wait(1s)
    expect has_pins(tab, 2)
  }
}

// On a slow phone, that's the tap's own pin. slow/slow_phone.py tries that with a slow processor.
test "a tap leaves in a pin that arrives under the finger" {
  tab = open_phone()
  tab.tap("Pin where I let go")
  visitor.hold(tab, (500, 500), (600, 500))
  tab.pointer_up()
  tab.tap("Pin where I let go")
  wait(300ms)
  expect has_pins(tab, 0)
  visitor.finger_at(tab, (600, 500))
  wait(300ms)
  expect has_pins(tab, 1)
  tab.finger_up()
  wait(1s)
  expect has_pins(tab, 1)
}

// Pins a pull of black from the middle, and lets it settle.
fn pin_black(tab: BrowserTab) {
  tab.click("Pin where I let go")
  pin_a_pull(tab, (500, 500), (560, 500))
  settle()
}

// That pin's head, in pixels from the print's corner.
fn black_head(tab: BrowserTab) -> Point { head_of(tab, :black) * visitor.scale(tab) }

type Pointer = mouse | finger

// These two are given pixels from the print's corner.
fn Pointer.press(self, tab: BrowserTab, at: Point) {
  if self == :finger { return tab.finger_down(visitor.stage(), at.x, at.y) }
  tab.point_at(visitor.stage(), at.x, at.y)
  tab.pointer_down()
}

fn Pointer.move(self, tab: BrowserTab, to: Point) {
  if self == :finger { return tab.finger_move(visitor.stage(), to.x, to.y) }
  tab.point_at(visitor.stage(), to.x, to.y)
}

fn Pointer.release(self, tab: BrowserTab) {
  if self == :finger { tab.finger_up() } else { tab.pointer_up() }
}

fn Pointer.drag(self, tab: BrowserTab, from: Point, to: Point) {
  @press(tab, from)
  @move(tab, to)
  wait(1s)
  @release(tab)
  wait(1s)
}

fn Pointer.open(self, browser: Str = "tab") -> BrowserTab {
  if self == :finger { open_phone(browser: browser) } else { visitor.open_laptop(browser: browser) }
}

fn cling_report(tab: BrowserTab) -> Text { tab.texts(css(".bonds"))[0] }

test "a short rub from a pin's head bonds and leaves the pin in, and a click on it does neither" {
  set_time_limit(2m)
  tab = Pointer.mouse.open()
  pin_black(tab)
  head = black_head(tab)
  tab.click("Press")
  Pointer.mouse.drag(tab, head, point(570.0, 500.0) * visitor.scale(tab))
  expect has_pins(tab, 1) and black_head(tab) == head
  clinging = cling_report(tab)
  expect clinging.starts_with("Black clings at")

  // This side of the head is far enough from the rub for a press there to bond more.
  Pointer.mouse.press(tab, head - point(12.0, 0.0))
  Pointer.mouse.release(tab)
  expect has_pins(tab, 0) and cling_report(tab) == clinging
}

test "another sheet can be pulled from a pin's head, and pinned" {
  set_time_limit(2m)
  pointer = each(Pointer.all)
  tab = pointer.open()
  pin_black(tab)
  head = black_head(tab)
  tab.click("Cyan")
  pointer.drag(tab, head, point(560.0, 600.0) * visitor.scale(tab))
  expect has_pins(tab, 2) and black_head(tab) == head
  expect head_of(tab, :cyan).y - head_of(tab, :black).y > 85.0
}

type Hiding = shown | frozen | wound_back | lifted

// `off` is how far from the middle of the head it begins, and `travel` is how far it then goes.
// Both are in pixels.
data Gesture {
  hiding: Hiding,
  tool: Tool,
  ink: Ink,
  leaves_pins: Bool,
  off: Point,
  travel: Point,
  comes_back: Bool,
}

// These limits are README.md's.
const head_radius = 18.0

fn Pointer.reach(self) -> F64 {
  if self == :finger { 10.0 } else { 4.0 }
}

fn random_gesture(edit dice: random.Rng, pointer: Pointer) -> Gesture {
  hiding = if dice.below(2) == 0 { Hiding.shown } else { Hiding.all[dice.below(4)] }
  off = [0.0, 8.0, head_radius - 2.0, head_radius + 3.0][dice.below(4)]
  travel = [0.0, pointer.reach() - 1.5, pointer.reach() + 1.5, 60.0][dice.below(4)]
  Gesture {
    hiding,
    tool: Tool.all[dice.below(3)],
    ink: Ink.all[dice.below(if hiding == :lifted { 3 } else { 4 })],
    leaves_pins: dice.below(2) == 0,
    off: point(off, 0.0).turned(6.3 * dice.float()),
    travel: point(travel, 0.0).turned(6.3 * dice.float()),
    comes_back: dice.below(2) == 0,
  }
}

// Leaves just a black pin on the table, and sets the desk for the gesture. Returns the pin's head.
fn set_up(tab: BrowserTab, gesture: Gesture) -> Point {
  tab.reload()
  tab.set_frame_rate(10)
  tab.press("p")
  Pointer.mouse.press(tab, point(500.0, 500.0) * visitor.scale(tab))
  Pointer.mouse.release(tab)
  wait(300ms)
  head = black_head(tab)
  tab.click(gesture.ink.label)
  tab.click(gesture.tool.label)
  if not gesture.leaves_pins { tab.press("p") }
  match gesture.hiding {
    :shown => {}
    :frozen => tab.press("f")
    :wound_back => {
      for angles in ["Fanned", "A hair apart"] { tab.click(angles) }
      tab.type("Wind back", "0")
    }
    :lifted => tab.click("Lift black off")
  }

  head
}

test "a click or a tap on a head that's shown only pulls its pin out, and any other touch works" {
  set_time_limit(5m)
  pointer = each(Pointer.all)
  tab = pointer.open()
  var dice = random.new(Int(pointer))
  for _ in 0..20 {
    gesture = random_gesture(edit dice, pointer)
    head = set_up(tab, gesture)
    start = head + gesture.off
    pointer.press(tab, start)
    if gesture.travel != Point {} { pointer.move(tab, start + gesture.travel) }
    if gesture.comes_back { pointer.move(tab, start) }
    wait(80ms)
    has_worked = tab.count(css(".fingertip.ink-{gesture.ink.name}")) == 1
      or cling_report(tab).contains("clings")
    pointer.release(tab)
    wait(700ms)
    if gesture.hiding == :lifted { tab.click("Put black back") }

    pulls_out = gesture.hiding == :shown
      and gesture.off.length() <= head_radius
      and gesture.travel.length() <= pointer.reach()
    pins_left = if pulls_out {
      0
    } else if gesture.leaves_pins and gesture.tool != :press {
      2
    } else {
      1
    }

    expect (gesture, has_worked, tab.count(css(".pin"))) == (gesture, not pulls_out, pins_left)
  }
}

test "a drag from a head leaves the same table as it does where the head is hidden" {
  set_time_limit(3m)
  (pointer, tool) =
    each((Pointer.mouse, Tool.twist), (Pointer.mouse, Tool.press), (Pointer.finger, Tool.pull))
  [from_head, from_print] = [false, true].map(freezes => {
    tab = pointer.open(browser: "{freezes}")
    pin_black(tab)
    head = black_head(tab)
    tab.click("Cyan")
    tab.click(tool.label)
    if freezes { tab.click("Freeze") }
    pointer.drag(tab, head, head + point(60.0, 20.0))
    kept = keep_and_read(tab)
    tab.close()
    kept
  }) else panic("there should be two studies")

  expect distance_between(from_head, from_print) < 0.1
  expect from_head.work.layout.bonds.size == from_print.work.layout.bonds.size
}

test "a drag from a head goes on when the head is hidden, and ends outside the print" {
  set_time_limit(2m)
  pointer = each(Pointer.all)
  tab = pointer.open()
  pin_black(tab)
  head = black_head(tab)
  tab.click("Cyan")
  pointer.press(tab, head)
  tab.press("f")
  pointer.move(tab, point(head.x, -10.0))
  pointer.release(tab)
  expect tab.is_visible("Frozen")
  tab.press("f")
  wait(1s)
  expect has_pins(tab, 2) and tab.count(css(".fingertip")) == 0
}

test "Space takes hold after a drag from a head, and doesn't pull out its pin" {
  tab = Pointer.mouse.open()
  pin_black(tab)
  tab.press("p")
  Pointer.mouse.drag(tab, black_head(tab), black_head(tab) + point(8.0, 0.0))
  tab.press("space")
  expect has_pins(tab, 1) and tab.count(css(".fingertip")) == 1
}

test "a long press on a head isn't a tap" {
  tab = Pointer.finger.open()
  pin_black(tab)
  tab.press("p")
  Pointer.finger.press(tab, black_head(tab))
  tab.fire_event(visitor.stage(), "contextmenu")
  Pointer.finger.release(tab)
  wait(1s)
  expect has_pins(tab, 1)
}

test "Smooth makes a pointer that's on a head let go, before it has strayed" {
  tab = Pointer.mouse.open()
  pin_black(tab)
  head = black_head(tab)
  Pointer.mouse.press(tab, head)
  tab.press("x")
  Pointer.mouse.move(tab, head + point(60.0, 0.0))
  Pointer.mouse.release(tab)
  wait(1s)
  expect has_pins(tab, 0)
}
