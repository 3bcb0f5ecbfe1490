fn homes(screen: Screen) -> List<Point> { screen.spots_on(Shape.flat()).map(spot => spot.center) }

// A screen that has only this dot of another.
pub fn alone(dot: Dot) -> Screen { Screen { dots: [dot] } }

test "a square screen has a dot every seven units" {
  // There's one in the middle, and 71 fit on each side of it.
  expect Screen(0.0, _ => 0.5).dots.size == 143 * 143
}

test "a screen at any angle fills the print" {
  count = F64(Screen(each(15.0, 75.0), _ => 0.5).dots.size)
  expect count.is_near(1000.0 * 1000.0 / 49.0, 150.0)

  // At 45° the dots are the dark squares of a checkerboard that has 203 to a side.
  expect Screen(45.0, _ => 0.5).dots.size == (203 * 203 + 1) / 2
}

test "the rows run at the screen's angle" {
  // This is seven units from the middle, 15° below the horizontal.
  expect homes(Screen(15.0, _ => 0.5)).any(home => home.distance_to(point(506.76, 501.81)) < 0.01)
}

test "bare paper gets no dots" {
  screen = Screen(45.0, home => if home.x < 300.0 { 0.4 } else { 0.0 })
  expect not screen.dots.is_empty() and homes(screen).all(home => home.x < 300.0)
}

test "a dot covers its tone's share of its square, and a solid one reaches the corners" {
  expect (pi * radius_for(0.25).powi(2)).is_near(49.0 / 4.0, 1e-9)
  expect radius_for(1.0) >= (3.5).hypot(3.5)
}

test "a darker tone never has a smaller dot" (a: u8, b: u8) {
  expect radius_for(F64(min(a, b)) / 255.0) <= radius_for(F64(max(a, b)) / 255.0)
}

test "a nudge shifts the dots along the screen's own rows" {
  screen = Screen(90.0, _ => 0.5, nudge: point(0.5, 0.0))
  expect homes(screen).any(home => home.distance_to(point(500.0, 503.5)) < 1e-9)
}
