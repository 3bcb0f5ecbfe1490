import ./handling { Drag, dragged }

// A shape in which the rubber from each home has gone to `move(home)`.
pub fn shape_of(move: fn(Point) -> Point) -> Shape {
  Shape { nodes: Shape.flat().nodes.map(home => move(home)) }
}

// A whirl round the middle, which dies away toward the edges.
pub fn whirl(radians: F64) -> Shape {
  shape_of(home => {
    fade = max(0.0, 1.0 - home.distance_to(middle) / 480.0)
    middle + (home - middle).turned(radians * fade)
  })
}

fn somewhere(x: u8, y: u8) -> Point { point(F64(x), F64(y)) * (side / 255.0) }

test "on a flat sheet, every place is at home" (x: u8, y: u8) {
  home = somewhere(x, y)
  expect Shape.flat().position_of(place_at(home)).distance_to(home) < 1e-9
}

test "a place moves by its shares of the nodes round it" (x: u8, y: u8) {
  (shape, place) = (whirl(1.0), place_at(somewhere(x, y)))
  var sum = Point {}
  for (node, share) in place.shares() { sum += shape.nodes[node] * share }
  expect sum.distance_to(shape.position_of(place)) < 1e-9
}

test "a sheared sheet has the same stretch everywhere" (x: u8, y: u8) {
  shape = shape_of(home => point(2.0 * home.x + 0.5 * home.y, home.y))
  stretch = shape.stretch_at(place_at(somewhere(x, y)))
  expect stretch.right.distance_to(point(2.0, 0.0)) < 1e-9
  expect stretch.down.distance_to(point(0.5, 1.0)) < 1e-9
}

test "the place under a point of a twisted sheet is found" (x: u8, y: u8) {
  (shape, position) = (whirl(1.0), somewhere(x, y))
  expect shape.position_of(shape.place_under(position)).distance_to(position) < 0.001
}

// A sheet's edges are on the frame, so it has rubber under every point.
test "the place under every point is found, however a sheet is folded" (drags: [Drag; 2]) {
  set_time_limit(3m)
  shape = dragged(drags.map(drag => Drag { ..drag, ink: :cyan })).sheets[0].shape
  for position in Shape.flat().nodes {
    expect shape.position_of(shape.place_under(position)).distance_to(position) < 0.001
  }
}

test "a sheet that's crushed to a point still has a place under the pointer" {
  shape = shape_of(_ => middle)
  expect shape.position_of(shape.place_under(point(3.0, 4.0))) == middle
}

test "a ruled line turns with the rubber, and leans when that's stretched" {
  turned = shape_of(home => middle + (home - middle).turned((-20.0).to_radians()))
  expect turned.angle_at(point(450.0, 520.0), 15.0) == -5.0

  // A line at 45° on rubber that's twice as wide rises by 1 in 2.
  widened = shape_of(home => point(2.0 * home.x, home.y))
  expect widened.angle_at(middle, 45.0) == 26.6
}
