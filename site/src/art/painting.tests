import ../point { point }
import ./outline { circle }

test "the ground fades from one tint to another" {
  painting =
    Painting(:fade(point(0.0, 0.0), cmyk(0, 0, 0, 0), point(0.0, 800.0), cmyk(100, 0, 50, 0)))
  expect painting.tint_at(point(300.0, 400.0)) == cmyk(50, 0, 25, 0)
  expect painting.tint_at(point(1000.0, 1000.0)) == cmyk(100, 0, 50, 0)
}

test "a later patch hides an earlier one, unless it's see-through" {
  var painting = Painting(:plain(cmyk(100, 0, 0, 0)))
  painting.fill(circle(point(200.0, 200.0), 150.0), :plain(cmyk(0, 100, 0, 0)))
  painting.fill(circle(point(300.0, 200.0), 90.0), :plain(cmyk(0, 0, 100, 0)), opacity: 0.5)
  expect painting.tint_at(point(100.0, 200.0)) == cmyk(0, 100, 0, 0)
  expect painting.tint_at(point(300.0, 200.0)) == cmyk(0, 50, 50, 0)
  expect painting.tint_at(point(375.0, 200.0)) == cmyk(50, 0, 50, 0)
  expect painting.tint_at(point(600.0, 600.0)) == cmyk(100, 0, 0, 0)
}

test "a blurred edge reaches beyond its outline" {
  var painting = Painting(:plain(Tint {}))
  painting.fill(circle(point(500.0, 500.0), 100.0), :plain(cmyk(0, 0, 0, 100)), blur: 400.0)
  expect painting.tint_at(point(700.0, 500.0)).black.is_near(0.25, 0.001)
}
