import test_tabs { BrowserTab, TestColor, css, role }
import ./visitor { fingerprint, hold, is_black_at, jaw, neck, open_studio, pixels_at, pupil }

with test_tabs

fn stack_of(tab: BrowserTab) -> List<Text> { tab.texts(css(".tile b")) }

test "restacking the sheets changes their order and no pixel" {
  tab = open_studio()
  before = fingerprint(tab)
  expect stack_of(tab) == ["Cyan", "Magenta", "Yellow", "Black"]
  tab.press_in("Move Cyan", "space")
  tab.press("right")
  tab.press("right")
  tab.press("space")
  expect stack_of(tab) == ["Magenta", "Yellow", "Cyan", "Black"]
  expect fingerprint(tab) == before
}

test "a lifted sheet leaves the print and the hand, and choosing it puts it back" {
  tab = open_studio()
  before = fingerprint(tab)
  tab.click("Lift black off")
  expect not is_black_at(tab, pupil)
  expect tab.texts(css(".tile [aria-pressed=true] b")) == ["Yellow"]
  tab.click("Black")
  expect fingerprint(tab) == before
}

test "with every sheet lifted there's bare paper, and nothing to pull" {
  tab = open_studio()
  for ink in Ink.all { tab.click("Lift {ink.name} off") }
  expect tab.is_visible("All four sheets are lifted. Choose one to put it back.")
  expect pixels_at(tab, neck).all(color => color == TestColor { r: 253, g: 249, b: 240, a: 255 })
  hold(tab, jaw, neck)
  tab.pointer_up()
  tab.click("Put black back")
  expect is_black_at(tab, pupil) and tab.count(css(".bare")) == 0
}

// The color of a sheet's small picture, at a point of the print.
fn thumbnail_color(tab: BrowserTab, ink: Str, at: (Int, Int)) -> TestColor {
  picture = css(".ink-{ink} canvas")
  scale = tab.bounding_box(picture).width / 1000.0
  tab.color_at(picture, F64(at.0) * scale, F64(at.1) * scale)
}

test "each small picture shows its own sheet, and follows it" {
  tab = open_studio()
  magenta = thumbnail_color(tab, "magenta", neck)
  expect magenta.r > 220 and magenta.g < 160
  expect thumbnail_color(tab, "black", neck).r > 170
  hold(tab, jaw, neck)
  expect thumbnail_color(tab, "black", neck).r < 110
  expect thumbnail_color(tab, "magenta", neck) == magenta
}

test "other screen angles make another print of the same parrot" {
  tab = open_studio()
  before = fingerprint(tab)
  tab.click("Printer’s")
  expect fingerprint(tab) != before and is_black_at(tab, jaw)
  tab.click("A hair apart")
  expect fingerprint(tab) == before
}

test "the page fits a phone" {
  tab = open_studio()
  tab.resize(360, 740)
  expect not tab.overflows_horizontally(css("html"))
  expect tab.bounding_box(role(:img, "A scarlet macaw, printed in dots")).width >= 320.0
}

test "on a phone, the print is still in sight when the last control is" {
  tab = open_studio()
  tab.resize(390, 800)
  tab.click("Fanned")
  expect tab.bounding_box(visitor.print()).y >= 0.0
  expect not tab.bounding_box(visitor.print()).overlaps(tab.bounding_box("Fanned"))
}
