// What the page tests share: a visitor's gestures, and ways to read the canvases back.
import test_tabs { BrowserTab, TestColor, css, open_blank_tab, wait }
import ./ink { Ink }
import ./plate { Frame }
import ./point { Point, point }
import ./printer { Job }
import ./rig { Rig }
import ./ruling { Ruling }
import ./snapshot { Snapshot }

pub fn print() -> Text { css("canvas.print") }

// The print, with the pins' heads that are on it.
pub fn stage() -> Text { css(".stage") }

// Opens the page with few frames a second, so that long swings are quick to test. Asking for less
// motion leaves out the opening pluck.
pub fn open_studio(browser: Str = "tab") -> BrowserTab {
  tab = open_blank_tab(browser: browser)
  tab.set_reduced_motion(true)
  tab.visit("/")
  tab.set_frame_rate(10)
  tab
}

pub fn open_laptop(browser: Str = "tab") -> BrowserTab {
  tab = open_studio(browser: browser)
  tab.resize(1440, 900)
  tab
}

pub fn open_phone(browser: Str = "tab") -> BrowserTab {
  tab = open_blank_tab(browser: browser)
  tab.add_touch_screen()
  tab.resize(390, 844)
  tab.set_reduced_motion(true)
  tab.visit("/")
  tab.set_frame_rate(10)
  tab
}

// The number of the screen's pixels in one of the print's units.
pub fn scale(tab: BrowserTab) -> F64 { tab.bounding_box(print()).width / 1000.0 }

pub fn point_at(tab: BrowserTab, at: (Int, Int)) {
  tab.point_at(print(), F64(at.0) * scale(tab), F64(at.1) * scale(tab))
}

// Puts a finger on a point of the print, whether or not a pin's head is there.
pub fn finger_at(tab: BrowserTab, at: (Int, Int)) {
  tab.finger_down(stage(), F64(at.0) * scale(tab), F64(at.1) * scale(tab))
}

pub fn tap_at(tab: BrowserTab, at: (Int, Int)) {
  finger_at(tab, at)
  wait(80ms)
  tab.finger_up()
}

// Drags from one point of the print to another, and keeps the button down.
pub fn hold(tab: BrowserTab, from: (Int, Int), to: (Int, Int)) {
  point_at(tab, from)
  tab.pointer_down()
  point_at(tab, to)
  wait(1s)
}

// Pins a pull, if "Pin where I let go" is on.
pub fn pin_a_pull(tab: BrowserTab, from: (Int, Int), to: (Int, Int)) {
  hold(tab, from, to)
  tab.pointer_up()
  wait(1s)
}

pub fn settle() { wait(10s) }

// The pixels along a short slanting line from a point of the print, which crosses several dots.
pub fn pixels_at(tab: BrowserTab, at: (Int, Int)) -> List<TestColor> {
  (x, y) = (F64(at.0) * scale(tab), F64(at.1) * scale(tab))
  List.filled_by(12, i => tab.color_at(print(), x + F64(i - 6), y + F64(i - 6) / 3.0))
}

// Enough pixels, from the eye, the neck and the sky, to tell any two prints apart.
pub fn fingerprint(tab: BrowserTab) -> List<TestColor> {
  [pupil, (600, 500), (740, 200)].flat_map(at => pixels_at(tab, at))
}

// Whether the print is exactly that of these sheets, at 40 pixels down its diagonal.
pub fn shows(tab: BrowserTab, sheets: List<Snapshot>, inks: List<Ink>, ruling: Ruling) -> Bool {
  pixels = tab.bounding_box(print()).width.round().to_int_clamped(1, 1600)
  var press = printer.new_printer()
  colors = printer.print(edit press, Job { sheets, inks, ruling, frame: Frame { pixels } })
  List.filled_by(40, i => (i + 1) * pixels / 41).all(along => {
    at = (along * pixels + along) * 4
    tab.color_at(print(), F64(along) + 0.5, F64(along) + 0.5)
      == TestColor { r: colors[at], g: colors[at + 1], b: colors[at + 2], a: 255 }
  })
}

pub fn shows_flat_sheets(tab: BrowserTab) -> Bool {
  shows(tab, Rig().snapshots(), Ink.all, :hairline)
}

// How many moments there are to wind back to.
pub fn moments(tab: BrowserTab) -> Int {
  (tab.attribute("Wind back", "max") else "").to_int() else panic("the slider has no end")
}

// Where each pin's head is, in the print's units, however the page is scrolled. There has to be
// one.
pub fn heads_on(tab: BrowserTab) -> List<Point> {
  count = tab.count(css(".pin"))
  expect count > 0
  List.filled_by(count, i => middle_of(tab, css(".pin:nth-of-type({i + 1})")))
}

// The same for the only pin in one sheet.
pub fn head_of(tab: BrowserTab, ink: Ink) -> Point { middle_of(tab, css(".pin.ink-{ink.name}")) }

// A head's style is finer than the browser's layout, so this reads that, and sees that they agree.
fn middle_of(tab: BrowserTab, head: Str) -> Point {
  style = tab.attribute(head, "style") else ""
  styled = point(percent_in(style, "left"), percent_in(style, "top")) * 10.0
  (box, frame) = (tab.bounding_box(head), tab.bounding_box(print()))
  drawn = point(box.x + box.width / 2.0 - frame.x, box.y + box.height / 2.0 - frame.y)
  expect drawn.distance_to(styled * (frame.width / 1000.0)) < 0.03
  styled
}

fn percent_in(style: Str, side: Str) -> F64 {
  (style.cut_text("{side}: ").1 else "").cut('%').0.to_float() else panic("it has no {side}")
}

pub const pupil = (450, 302)

// Only solid black ink is this dark in red light.
pub fn is_black_at(tab: BrowserTab, at: (Int, Int)) -> Bool {
  pixels_at(tab, at).sum(color => color.r) / 12 < 60
}

// The middle of the lower beak, which is the largest patch of black, and a clear patch of red neck.
pub const jaw = (335, 465)
pub const neck = (585, 465)

// Presses the stack together at a point, and picks up the Pull tool again.
pub fn press_at(tab: BrowserTab, at: (Int, Int)) {
  tab.click("Press")
  hold(tab, at, at)
  tab.pointer_up()
  tab.click("Pull")
}

// Drags in a straight line over a second, and keeps the button down.
pub fn pull_slowly(tab: BrowserTab, from: (Int, Int), to: (Int, Int)) {
  point_at(tab, from)
  tab.pointer_down()
  for i in 1..=10 {
    point_at(tab, (from.0 + (to.0 - from.0) * i / 10, from.1 + (to.1 - from.1) * i / 10))
    wait(100ms)
  }
}

// Pins a pull of cyan, and presses the stack beside it, so that no sheet can be laid flat at a
// stroke. Black is left in hand, and pinning is left on.
pub fn cling_beside_a_pin(tab: BrowserTab) {
  tab.click("Pin where I let go")
  tab.click("Cyan")
  pin_a_pull(tab, (300, 300), (330, 310))
  settle()
  press_at(tab, (150, 150))
  tab.click("Black")
}

// Makes strong cling, which a pin holds under a strain that the weakest cling wouldn't take.
pub fn strain_the_cling(tab: BrowserTab) {
  tab.type("Cling", "10")
  press_at(tab, (500, 500))
  tab.click("Pin where I let go")
  pull_slowly(tab, (500, 500), (540, 500))
  tab.pointer_up()
  wait(4s)
}
