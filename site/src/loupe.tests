import test_tabs { BrowserTab, css, wait }
import ./visitor { hold, jaw, open_studio, point_at }

with test_tabs

fn readings(tab: BrowserTab) -> List<Text> { tab.texts(css(".readings dd")) }

test "flat sheets read the angles that they were ruled at" {
  tab = open_studio()
  expect readings(tab) == ["44.7°", "45.3°", "44.5°", "45.0°"]
  tab.click("Printer’s")
  tab.click("Lift magenta off")
  expect readings(tab) == ["15.0°", "lifted", "0.0°", "45.0°"]
}

test "a twist shows in the reading of its own sheet" {
  tab = open_studio()
  tab.click("Printer’s")
  tab.click("Twist")
  tab.click("Cyan")

  // A quarter of the full drag is an eighth of a quarter turn, which is 11.25°.
  hold(tab, (500, 500), (625, 500))
  cyan = (readings(tab)[0].strip_suffix("°") else "").to_float() else panic("that's no angle")
  expect cyan.is_near(26.25, 0.4)
  expect readings(tab)[1..] == ["75.0°", "0.0°", "45.0°"]
}

fn brightness(tab: BrowserTab) -> Int {
  List.filled_by(12, i => tab.color_at(css(".loupe canvas"), 48.0 + 2.0 * F64(i), 60.0).r).sum()
    / 12
}

test "the loupe shows what's under the pointer" {
  tab = open_studio()
  point_at(tab, jaw)
  wait(200ms)
  expect brightness(tab) < 60

  // This is the pale top of the beak.
  point_at(tab, (220, 330))
  wait(200ms)
  expect brightness(tab) > 200
}

test "the readings are of the moment that's wound back to" {
  tab = open_studio()
  tab.click("Twist")
  hold(tab, (500, 500), (625, 500))
  tab.press("f")
  tab.pointer_up()
  expect readings(tab)[3] != "45.0°"
  tab.type("Wind back", "0")
  expect readings(tab)[3] == "45.0°"
}
