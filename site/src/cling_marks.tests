import test_tabs { BrowserTab, TestColor, css }
import ./visitor { hold, open_studio, point_at }

with test_tabs

// The marks' pixels, of a unit each, in the square of 25 units that's round the spot (500, 500).
// Spots are 25 units apart, so a patch is made of such squares.
fn square_round_a_bead(tab: BrowserTab) -> List<TestColor> {
  scale = visitor.scale(tab)
  List.filled_by(625, i => {
    tab.color_at(css(".marks"), (488.5 + F64(i % 25)) * scale, (488.5 + F64(i / 25)) * scale)
  })
}

fn area_of(pixels: [TestColor]) -> F64 { F64(pixels.sum(pixel => pixel.a)) / 255.0 }

test "beads cover at most a twentieth of the print, but are large while Press is chosen" {
  set_time_limit(3m)
  tab = open_studio()
  tab.click("Press")
  hold(tab, (10, 50), (10, 50))
  for y in 50..=950 by 100 {
    point_at(tab, (10, y))
    point_at(tab, (990, y))
    point_at(tab, (10, y))
  }

  tab.pointer_up()
  expect tab.is_visible("Black clings at 1,521 spots")
  large = square_round_a_bead(tab)

  // That's a radius of 6.75, as Chromium paints it.
  expect area_of(large).is_near(139.5, 2.0)

  tab.click(each("Pull", "Twist"))
  small = square_round_a_bead(tab)
  expect small.count(pixel => pixel.a > 0) <= 625 / 20

  // It has a white middle to show on dark ink, and a dark rim to show on paper.
  expect small.count(pixel => pixel.a == 255 and pixel.r > 200) >= 5
  expect small.count(pixel => pixel.a > 200 and pixel.r < 70) >= 8

  tab.click("Press")
  expect square_round_a_bead(tab) == large
}

test "a small bead is no larger on rubber that has been pulled off the grid" {
  set_time_limit(2m)
  tab = open_studio()
  visitor.press_at(tab, (500, 500))
  hold(tab, (500, 500), (504, 503))
  expect 15 <= square_round_a_bead(tab).count(pixel => pixel.a > 0) <= 625 / 20
}
