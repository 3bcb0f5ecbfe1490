import ./grip { Pose }
import ./point { point }
import ./snapshot { Snapshot }

fn run(edit sheet: Sheet, seconds: F64, grip: Grip? = none) {
  for _ in 0..(seconds / tick).to_int_clamped(0, 100_000) {
    if grip is some(held) { sheet.feel(held) }
    sheet.swing()
  }
}

fn grip_at(center: Point, pose: Pose) -> Grip {
  Grip { ..Grip(Shape.flat(), center, 300.0, 20_000.0), pose }
}

fn middle_of(sheet: Sheet) -> Point { sheet.shape.position_of(mesh.place_at(mesh.middle)) }

const to_the_right = Pose { shift: point(100.0, 0.0) }

test "a sheet that's left alone lies flat" {
  var sheet = Sheet()
  run(edit sheet, 0.2)
  expect sheet.shape == Shape.flat()
}

test "a plucked sheet swings past its home, and ends exactly as it began" {
  var sheet = Sheet()
  run(edit sheet, 1.0, grip: grip_at(mesh.middle, to_the_right))
  expect 590.0 < middle_of(sheet).x <= 600.0
  run(edit sheet, 0.5)
  expect middle_of(sheet).x < 480.0
  run(edit sheet, 7.0)
  expect Snapshot(sheet.shape) == Snapshot(Shape.flat())
}

test "a turned grip twists the rubber clockwise" {
  var sheet = Sheet()
  run(edit sheet, 1.0, grip: grip_at(mesh.middle, Pose { turn: 0.5 }))
  right = sheet.shape.stretch_at(mesh.place_at(mesh.middle)).right
  expect right.y.atan2(right.x).is_near(0.5, 0.02)
}

test "a pin holds the whole distortion until it's pulled out" {
  var sheet = Sheet()
  grip = grip_at(mesh.middle, Pose { ..to_the_right, turn: 0.4 })
  run(edit sheet, 4.0, grip: grip)
  held = sheet.shape
  sheet.add_pin(Pin { id: 1, place: mesh.place_at(mesh.middle), grip })
  run(edit sheet, 2.0)
  for node, position in sheet.shape.nodes { expect position.distance_to(held.nodes[node]) < 0.5 }
  sheet.remove_pin(1)
  run(edit sheet, 7.0)
  expect Snapshot(sheet.shape) == Snapshot(Shape.flat())
}

test "the edges stay on the frame, and the rest inside it, however hard it's pulled" {
  var sheet = Sheet()
  run(edit sheet, 0.5, grip: grip_at(point(900.0, 50.0), Pose {
    shift: point(1e6, -1e6),
    turn: 9.0,
  }))

  for node, position in sheet.shape.nodes {
    expect position == position.clamped(0.0, mesh.side)
    if mesh.is_on_edge(node) { expect position == mesh.home_of(node) }
  }
}
