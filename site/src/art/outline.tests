test "depth is measured to the nearest edge, and is negative outside" {
  square = Outline {
    corners: [point(0.0, 0.0), point(10.0, 0.0), point(10.0, 10.0), point(0.0, 10.0)],
  }

  expect square.depth_at(point(3.0, 6.0)) == 3.0
  expect square.depth_at(point(13.0, 14.0)) == -5.0
  expect square.depth_at(point(-2.0, 5.0)) == -2.0
}

test "a loop passes through its points" {
  outline = loop_through([(0, 0), (100, 0), (100, 0), (50, 80)])
  expect outline.depth_at(each(point(0.0, 0.0), point(100.0, 0.0), point(50.0, 80.0))).abs() < 1e-9
  expect outline.depth_at(point(50.0, 30.0)) > 20.0
}

test "a blade is as long and as wide as it says" {
  blade = Blade { root: point(0.0, 0.0), tip: point(100.0, 0.0), width: 30.0 }
  (low, high) = blade.outline().bounds()
  expect low.distance_to(point(0.0, -15.0)) < 1e-9 and high.distance_to(point(100.0, 15.0)) < 1e-9
}
