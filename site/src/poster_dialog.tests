import test_tabs { BrowserTab, TestColor, becomes_true, css, role, wait }
import ./ink { Ink }
import ./png { Picture }
import ./rig { Rig, run }
import ./ruling { Ruling }
import ./shelving
import ./snapshot { Snapshot }
import ./trick { Trick }
import ./visitor { hold, jaw, neck, open_studio, pupil, settle }

with test_tabs

fn preview() -> Text { css(".poster canvas") }

fn open_poster(tab: BrowserTab) {
  tab.click("Poster")
  expect becomes_true(5s, () => tab.is_visible("Download"))
}

// `x` and `y` are in the poster's own pixels.
fn color_at(tab: BrowserTab, x: F64, y: F64) -> TestColor {
  scale = tab.bounding_box(preview()).width / 2400.0
  tab.color_at(preview(), x * scale, y * scale)
}

// The print starts 140 pixels in, and has 2.12 pixels to a unit.
fn is_black_at(tab: BrowserTab, at: (Int, Int)) -> Bool {
  (x, y) = (140.0 + 2.12 * F64(at.0), 140.0 + 2.12 * F64(at.1))
  List.filled_by(12, i => color_at(tab, x + 3.0 * F64(i - 6), y + F64(i - 6)).r).sum() / 12 < 60
}

test "a poster is of the moment that was wound back to, and downloads as a PNG" {
  set_time_limit(2m)
  tab = open_studio()
  hold(tab, jaw, neck)
  tab.pointer_up()
  settle()
  tab.type("Wind back", "6")
  open_poster(tab)
  expect is_black_at(tab, neck) and not is_black_at(tab, pupil)

  tab.type("Title", " Startled ")
  tab.click("Download")
  expect becomes_true(10s, () => tab.downloads().size == 1)
  file = tab.downloads()[0]
  expect file.name == "Startled.png" and file.body[1..4] == "PNG".bytes
  expect file.body.be32(16) == 2400 and file.body.be32(20) == 3000

  // A blank sheet of that size would be a small fraction of this.
  expect file.body.size > 1_000_000
}

test "a poster's file is named by its title, without the spaces round it, or else Parrot" {
  set_time_limit(2m)
  tab = visitor.open_laptop()
  open_poster(tab)
  for (title, name) in [("   ", "Parrot.png"), ("  Blue bands ", "Blue bands.png")] {
    tab.type("Title", title)
    expect shelving.download(tab, "Download").name == name
  }
}

test "the caption lists the inks that are on the table, in their order" {
  tab = open_studio()
  tab.click("Printer’s")
  tab.click("Lift cyan off")
  open_poster(tab)
  expect tab.name_of(preview()) == "A poster in Magenta 75.0°, Yellow 0.0°, Black 45.0°"
  expect color_at(tab, 184.0, 2790.0) == TestColor { r: 236, g: 24, b: 114, a: 255 }
  expect color_at(tab, 1774.0, 2790.0) == TestColor { r: 253, g: 249, b: 240, a: 255 }
}

fn has_a_title(tab: BrowserTab) -> Bool {
  List.filled_by(30, i => color_at(tab, 150.0 + 11.0 * F64(i), 2500.0)).any(color => color.r < 100)
}

test "the title follows its field" {
  tab = open_studio()
  open_poster(tab)
  expect has_a_title(tab)
  tab.type("Title", "")
  wait(200ms)
  expect not has_a_title(tab)
}

test "a poster can be closed before it's ready, and another one made" {
  tab = open_studio()
  tab.click("Poster")
  tab.press("escape")
  expect tab.count(role(:dialog)) == 0
  open_poster(tab)
  expect is_black_at(tab, pupil)
}

fn download_poster(tab: BrowserTab) -> Picture {
  tab.click("Download")
  expect becomes_true(10s, () => tab.downloads().size == 1)
  png.decode(tab.downloads()[0].body)
}

// The mean difference, out of 255, between the print on a poster and the one that's expected.
fn difference(saved: Picture, sheets: List<Snapshot>, inks: List<Ink>, ruling: Ruling) -> F64 {
  var press = printer.new_printer(), total = 0
  expected = printer.print(edit press, Job { sheets, inks, ruling, frame: Frame { pixels: 2120 } })
  for at, byte in expected {
    (x, y) = (at % (2120 * 4), at / (2120 * 4))
    total += (Int(byte) - saved.bytes[((140 + y) * saved.width + 140) * 4 + x]).abs()
  }

  F64(total) / F64(expected.size)
}

test "the saved file is the print of the inks on the table, at their angles, pixel for pixel" {
  set_time_limit(3m)
  tab = open_studio()
  (ruling, lifted) = each((Ruling.printers, Ink.cyan), (Ruling.fanned, Ink.black))
  tab.click(ruling.label)
  tab.click("Lift {lifted.name} off")
  inks = Ink.all.filter(ink => ink != lifted)
  expect visitor.shows(tab, Rig().snapshots(), inks, ruling)
  open_poster(tab)
  expect difference(download_poster(tab), Rig().snapshots(), inks, ruling) == 0.0
}

test "the saved file has each sheet's own distortion" {
  set_time_limit(3m)
  tab = open_studio()
  tab.click("Rosettes")
  settle()
  open_poster(tab)
  saved = download_poster(tab)
  var rig = Trick.rosettes.set_up()
  _ = run(edit rig, 10.0)
  expect difference(saved, rig.snapshots(), Ink.all, :hairline) == 0.0
  expect difference(saved, Rig().snapshots(), Ink.all, :hairline) > 10.0
}

test "keys that are pressed over a poster don't change what it says that it's of" {
  tab = open_studio()
  tab.click("Lift black off")
  open_poster(tab)
  tab.press_in("Download", "k")
  tab.press_in("Download", "s")
  wait(500ms)
  expect not is_black_at(tab, pupil)
  expect tab.name_of(preview()) == "A poster in Cyan 44.7°, Magenta 45.3°, Yellow 44.5°"
}

test "the caption follows a restacking" {
  tab = open_studio()
  tab.drag("Move Cyan", "Move Black")
  open_poster(tab)
  expect tab.name_of(preview())
    == "A poster in Magenta 45.3°, Yellow 44.5°, Black 45.0°, Cyan 44.7°"
  expect color_at(tab, 184.0, 2790.0) == TestColor { r: 236, g: 24, b: 114, a: 255 }
  expect color_at(tab, 1774.0, 2790.0) == TestColor { r: 20, g: 160, b: 224, a: 255 }
}
