// Smooth, as a visitor uses it.
import test_tabs { BrowserTab, css, role, wait }
import ./handling { distance_of, is_flat, straying_of }
import ./ink { Ink }
import ./mesh { Shape }
import ./point { Point }
import ./shelving { distance_between, keep_and_read, keep_study, poster_of }
import ./study { Study }
import ./visitor {
  fingerprint, heads_on, hold, moments, open_studio, pin_a_pull, point_at, settle,
  shows_flat_sheets, strain_the_cling,
}

with test_tabs

fn shape_of(kept: Study, ink: Ink) -> Shape { kept.work.layout.sheets[Int(ink)].shape() }

fn shape_on_show(tab: BrowserTab, ink: Ink) -> Shape { shape_of(keep_and_read(tab), ink) }

// One pin in cyan, and two in black, which is left in hand.
fn three_pins() -> BrowserTab {
  tab = open_studio()
  tab.click("Pin where I let go")
  tab.click("Cyan")
  pin_a_pull(tab, (300, 300), (330, 310))
  settle()
  tab.click("Black")
  pin_a_pull(tab, (780, 280), (780, 240))
  tab.click("Twist")
  pin_a_pull(tab, (400, 700), (500, 700))
  settle()
  tab
}

test "Smooth flattens the sheet in hand, and leaves another's pin and rubber where they were" {
  set_time_limit(3m)
  tab = three_pins()
  (pins, cyan) = (heads_on(tab), shape_on_show(tab, :cyan))
  expect pins.size == 3 and not is_flat(shape_on_show(tab, :black))
  tab.click("Smooth black")
  for _ in 0..2 {
    wait(1s)
    now = keep_and_read(tab)
    expect is_flat(shape_of(now, :black))
    expect heads_on(tab) == [pins[0]] and tab.is_visible("Pull out this cyan pin")
    for node, at in shape_of(now, :cyan).nodes { expect at.distance_to(cyan.nodes[node]) < 0.5 }
  }

  expect tab.texts(css("[aria-pressed=true]")) == ["Black", "Twist", "A hair apart"]
  expect tab.is_checked("Pin where I let go")
}

test "Undo brings back the table, and the pin that stayed is neither counted nor a cause for Redo" {
  set_time_limit(3m)
  tab = three_pins()
  (pins, before) = (heads_on(tab), keep_and_read(tab))
  tab.click("Smooth black")
  wait(1s)
  expect tab.is_visible("2 pins were pulled out.")
  tab.click("Undo")
  expect not tab.is_visible("Redo")
  for _ in 0..2 {
    expect heads_on(tab) == pins and distance_between(keep_and_read(tab), before) < 0.5
    wait(1s)
  }
}

// A pin in cyan, and then one in black.
fn two_pins() -> BrowserTab {
  tab = open_studio()
  tab.click("Pin where I let go")
  for (ink, from, to) in [("Cyan", (300, 300), (330, 310)), ("Black", (780, 280), (780, 240))] {
    tab.click(ink)
    pin_a_pull(tab, from, to)
  }

  tab
}

test "a newer pin that Undo pulls out can be had back, whichever sheet it's in" {
  set_time_limit(2m)
  tab = two_pins()
  older = heads_on(tab)
  tab.press("x")
  tab.click(each("Black", "Cyan"))
  pin_a_pull(tab, (780, 280), (780, 320))
  newer = heads_on(tab)
  tab.click("Undo")
  expect heads_on(tab) == older and tab.is_visible("Undo pulled out your newer pins.")
  tab.click("Redo")
  expect heads_on(tab) == newer and newer != older and tab.is_visible("1 pin was pulled out.")
}

test "a pin that's on its way is counted if it's the smoothed sheet's, and is never a newer one" {
  set_time_limit(2m)
  tab = two_pins()
  (key, notice) = each(("k", "2 pins were pulled out."), ("c", "1 pin was pulled out."))
  hold(tab, (200, 800), (220, 800))
  tab.pointer_up()
  tab.press(key)
  tab.press("x")
  wait(1s)
  expect tab.is_visible(notice) and tab.count(css(".pin")) == (if key == "k" { 1 } else { 2 })
  tab.click("Undo")
  wait(1s)
  expect tab.is_visible("Pull out 3 pins") and not tab.is_visible("Redo")
}

test "there's no Undo for smoothing a sheet that has no pins, whatever the others have" {
  set_time_limit(2m)
  tab = two_pins()
  tab.click("Yellow")
  tab.click("Smooth yellow")
  expect tab.is_visible("Pull out 2 pins") and not tab.is_visible("Undo")
}

test "Undo brings back cling that peeled as the sheet was smoothed" {
  set_time_limit(2m)
  tab = open_studio()
  tab.click("Pin where I let go")
  pin_a_pull(tab, (500, 500), (700, 500))
  tab.type("Cling", "3")
  visitor.press_at(tab, (700, 550))
  tab.click("Smooth black")
  wait(1s)
  expect tab.is_visible("Black is free") and is_flat(shape_on_show(tab, :black))
  tab.click("Undo")
  expect tab.is_visible("Black clings at 37 spots") and tab.is_visible("Pull out 1 pin")
  expect not tab.is_visible("Redo")
}

// How far right of its home the middle of magenta is.
fn swing_of_magenta(tab: BrowserTab) -> F64 {
  shape_on_show(tab, :magenta).position_of(mesh.place_at(mesh.middle)).x - 500.0
}

fn pluck(tab: BrowserTab) {
  hold(tab, (500, 500), (600, 500))
  tab.pointer_up()
  wait(500ms)
}

test "Smooth stops a swing, which can be wound back to, and the sheet is as springy as ever" {
  set_time_limit(5m)
  tab = open_studio()
  tab.click("Fanned")
  tab.click("Lift yellow off")
  (noted, poster) = (fingerprint(tab), poster_of(tab))
  tab.click("Magenta")
  pluck(tab)
  swinging = fingerprint(tab)
  tab.click("Smooth magenta")
  wait(1s)
  expect fingerprint(tab) == noted and poster_of(tab) == poster and not tab.is_visible("Undo")
  tab.type("Wind back", "{moments(tab) - 1}")
  expect fingerprint(tab) == swinging and swinging != noted

  tab.click("Resume")
  pluck(tab)
  tab.click("Freeze")
  expect swing_of_magenta(tab) < -20.0
  tab.click("Resume")
  wait(600ms)
  tab.click("Freeze")
  expect swing_of_magenta(tab) > 10.0
}

test "a trick plays on without its hand on the smoothed sheet" {
  set_time_limit(2m)
  tab = open_studio()
  tab.click("Rosettes")
  wait(1s)
  tab.click("Cyan")
  tab.click("Smooth cyan")
  expect tab.count(css(".fingertip")) == 2 and not tab.is_visible("Undo")
  wait(4s)
  layout = keep_and_read(tab).work.layout
  expect is_flat(layout.sheets[0].shape()) and tab.count(css(".pin")) == 2
  expect layout.pins.map(pin => pin.ink) == [:magenta, :black]
  for i, at in [Point { x: 330.0, y: 720.0 }, mesh.middle] {
    pin = layout.pins[i]
    expect layout.sheets[Int(pin.ink)].shape().position_of(pin.place).distance_to(at) < 1.0
  }
}

test "the key makes a hand let go of the sheet, and its release leaves no pin and no flick" {
  set_time_limit(2m)
  tab = open_studio()
  tab.click("Pin where I let go")
  if each(true, false) {
    hold(tab, (500, 500), (560, 500))
    tab.press("x")
    point_at(tab, (600, 500))
  } else {
    // A pointer that never moves would leave a tack.
    hold(tab, (500, 500), (500, 500))
    tab.press("x")
  }

  expect tab.count(css(".fingertip")) == 0
  tab.pointer_up()
  wait(1s)
  expect tab.is_visible("No pins") and shows_flat_sheets(tab)
}

test "a hand on another sheet keeps its hold, and leaves its pin" {
  tab = open_studio()
  tab.click("Pin where I let go")
  hold(tab, (500, 500), (560, 500))
  tab.press("c")
  tab.press("x")
  expect tab.count(css(".fingertip")) == 1
  tab.pointer_up()
  wait(1s)
  expect tab.is_visible("Pull out this black pin")
}

test "Smooth starts an opened study, and doesn't change the one on the shelf" {
  set_time_limit(3m)
  tab = open_studio()
  tab.click("Bands")
  settle()
  (name, print, pins) = (keep_study(tab), fingerprint(tab), heads_on(tab))
  tab.click("Open {name}")
  expect tab.is_visible("Frozen")
  tab.click("Smooth black")
  wait(1s)
  expect not tab.is_visible("Frozen") and shows_flat_sheets(tab)
  expect tab.is_visible("2 pins were pulled out.") and tab.is_visible("Undo")
  tab.click("Open {name}")
  expect fingerprint(tab) == print
  tab.click("Resume")
  expect pins.size == 2 and heads_on(tab) == pins
}

test "a sheet that's flat and still gets no new pixel or moment, whatever is pinned beside it" {
  set_time_limit(3m)
  tab = open_studio()
  fresh = fingerprint(tab)
  tab.click("Smooth black")
  wait(1s)
  expect fingerprint(tab) == fresh and tab.is_disabled("Wind back")

  tab.click("Rosettes")
  wait(3500ms)
  tab.click("Smooth black")
  settle()
  (before, recorded) = (keep_and_read(tab).work, moments(tab))
  tab.type("Wind back", "3")
  for _ in 0..3 {
    tab.click("Smooth black")
    wait(1s)
  }

  expect not tab.is_visible("Frozen") and tab.value("Wind back") == "{recorded}"
  expect moments(tab) == recorded and keep_and_read(tab).work == before
}

test "with all four sheets lifted, there's nothing to smooth" {
  tab = open_studio()
  tab.click("Pin where I let go")
  pin_a_pull(tab, (500, 500), (560, 500))
  for ink in Ink.all {
    expect not tab.is_disabled("Smooth black")
    tab.click("Lift {ink.name} off")
  }

  tab.click("Freeze")
  tab.press("x")
  expect tab.is_disabled("Smooth black") and tab.is_visible("Frozen")
  tab.click("Put black back")
  tab.click("Resume")
  expect tab.is_visible("Pull out this black pin") and not tab.is_disabled("Smooth black")
}

test "Smooth goes back to the present, and the picture that was left there stays on the reel" {
  set_time_limit(2m)
  tab = open_studio()
  tab.click("Bands")
  wait(4s)
  pinned = fingerprint(tab)
  tab.type("Wind back", "2")
  tab.click("Smooth black")
  expect not tab.is_visible("Frozen") and shows_flat_sheets(tab)
  tab.type("Wind back", "{moments(tab) - 1}")
  expect fingerprint(tab) == pinned and keep_and_read(tab).work.layout.pins.size == 2
}

test "Smooth parts no cling that's under strain, whichever sheet is in hand" {
  set_time_limit(3m)
  tab = open_studio()
  strain_the_cling(tab)
  tab.click("Cyan")
  tab.click("Smooth cyan")
  wait(1s)
  expect tab.is_visible("Cyan clings at 37 spots") and not is_flat(shape_on_show(tab, :cyan))
  tab.click("Black")
  tab.click("Smooth black")
  wait(1s)
  expect tab.is_visible("Black clings at 37 spots")
  expect shows_flat_sheets(tab)
}

test "Smooth is in view on a laptop, beside a print that's as large as ever, and has its key listed" {
  tab = open_studio()
  tab.resize(1280, 720)
  button = tab.bounding_box("Smooth black")
  expect button.y >= 0.0 and button.y + button.height <= 720.0
  expect tab.bounding_box(visitor.print()).width == 656.0
  tab.click("Keys")
  expect tab.has_text(role(:dialog), "Smooth the sheet in hand")
}

test "Smooth works on a phone" {
  set_time_limit(2m)
  tab = open_studio()
  tab.resize(360, 740)
  tab.tap("Rosettes")
  wait(3500ms)
  tab.tap("Magenta")
  tab.tap("Smooth magenta")
  expect tab.count(css(".pin")) == 2 and is_flat(shape_on_show(tab, :magenta))
  expect not tab.overflows_horizontally(css("html"))
}

test "a smoothed sheet that clings doesn't swing past flat, and is flat in a second" {
  set_time_limit(3m)
  tab = open_studio()
  visitor.cling_beside_a_pin(tab)
  tab.click(each("Twist", "Pull"))
  pin_a_pull(tab, (600, 600), (800, 600))
  settle()
  (start, first) = (shape_on_show(tab, :black), moments(tab))
  tab.click("Smooth black")
  wait(1s)
  tab.click("Freeze")
  expect distance_of(shape_on_show(tab, :black), Shape.flat()) < 0.2
  for position in first..moments(tab) {
    tab.type("Wind back", "{position}")
    expect straying_of(shape_on_show(tab, :black), start, Shape.flat()) < 1.0
  }

  tab.click("Resume")
  settle()
  expect distance_of(shape_on_show(tab, :black), Shape.flat()) < 0.2
  expect tab.is_visible("Black clings at 37 spots")
}

test "Smooth moves nothing where cling holds the sheet to a pinned one that's lifted" {
  set_time_limit(3m)
  tab = visitor.open_laptop()
  strain_the_cling(tab)
  settle()
  tab.click("Lift black off")
  tab.click("Cyan")
  before = keep_and_read(tab)
  tab.click("Smooth cyan")
  wait(3s)
  after = keep_and_read(tab)
  expect distance_between(after, before) < 0.2
  expect distance_of(shape_of(after, :cyan), Shape.flat()) > 25.0
  expect tab.is_visible("Cyan clings at 37 spots") and not tab.is_visible("Undo")
  expect after.work.layout.pins.map(pin => pin.ink) == [:black]
}

test "Undo after smoothing a frozen print puts the pin back, and leaves time running" {
  set_time_limit(2m)
  tab = visitor.open_laptop()
  tab.click("Pin where I let go")
  pin_a_pull(tab, (500, 500), (540, 500))
  settle()
  pins = heads_on(tab)
  tab.click("Freeze")
  expect tab.is_visible("Frozen")
  tab.click("Smooth black")
  expect tab.is_visible("No pins")
  tab.click("Undo")
  expect pins.size == 1 and heads_on(tab) == pins
  expect tab.is_visible("Freeze") and not tab.is_visible("Frozen")
}
