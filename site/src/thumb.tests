import math { pi }
import ./handling { Drag, Handling, dragged, handled }
import ./ink { Ink }
import ./mesh
import ./point { point }
import ./rig { run }
import ./tool { Stroke }

test "one press bonds each sheet to the next at the 37 nodes under the thumb" {
  var rig = Rig()
  rub(edit rig, Stack(), mesh.middle, mesh.middle)
  expect rig.bonds.all.size == 3 * 37
}

test "a lifted sheet isn't pressed, and its neighbors meet" {
  var rig = Rig(), stack = Stack()
  stack.set_on_table(:magenta, false)
  stack.set_on_table(:black, false)
  rub(edit rig, stack, mesh.middle, mesh.middle)
  expect rig.bonds.all.size == 37
  expect rig.bonds.all.all(bond => bond.upper == :cyan and bond.lower == :yellow)
}

test "pressing the same spot again adds nothing, even if two sheets have changed places" {
  var rig = Rig(), stack = Stack()
  stack.set_on_table(:yellow, false)
  stack.set_on_table(:black, false)
  rub(edit rig, stack, mesh.middle, mesh.middle)
  stack.move(0, 1)
  rub(edit rig, stack, mesh.middle, mesh.middle)
  expect rig.bonds.all.size == 37
}

test "a quick rub leaves no gaps" {
  var rig = Rig()
  rub(edit rig, Stack(), point(100.0, 500.0), point(900.0, 500.0))
  for x in 100..=900 by 25 {
    expect rig.bonds.all.any(bond => bond.position(rig.sheets) == point(F64(x), 500.0))
  }
}

fn rub_all_over(edit rig: Rig) {
  for y in 100..=900 by 100 {
    rub(edit rig, Stack(), point(0.0, F64(y)), point(1000.0, F64(y)))
  }
}

// Lets the sheets come to rest, presses them, and leaves them alone at the weakest cling.
fn expect_a_quiet_press(take rig: Rig) {
  _ = run(edit rig, 8.0)
  still = rig.snapshots()
  rub_all_over(edit rig)

  expect rig.bonds.all.size == 3 * 39 * 39
  expect run(edit rig, 2.0, cling: cling_for(1)) == 0
  for i, sheet in rig.snapshots() { expect sheet.furthest_from(still[i]) < 0.1 }
}

// Closing the bonds in one direction only used to tear these apart within a second.
test "folded sheets that are pressed while they lie still never part" {
  set_time_limit(3m)

  // Magenta has a sheet on each side of it.
  expect_a_quiet_press(handled(each(Handling.all), :magenta))
}

test "sheets that are dragged anyhow, and pressed while they lie still, never part" (
  drags: [Drag; 3],
) {
  set_time_limit(10m)
  expect_a_quiet_press(dragged(drags))
}

// How far black can be dragged from a thumbprint, at a steady pace, before anything peels.
fn reach_at(stickiness: Stickiness) -> Int {
  var rig = Rig()
  rub(edit rig, Stack(), mesh.middle, mesh.middle)
  var stroke = Stroke.begin(edit rig, :pull, :black, mesh.middle)
  for reach in 0..500 {
    stroke.follow(edit rig, mesh.middle + point(F64(reach), 0.0))
    if run(edit rig, 0.01, cling: cling_for(stickiness)) > 0 { return reach }
  }

  500
}

test "each setting of the slider takes a longer drag, up to a quarter of the print or more" {
  set_time_limit(2m)
  reaches = List.filled_by(10, i => reach_at(i + 1))
  expect reaches[0] < 15 and 250 < reaches[9] < 500
  for i in 1..10 { expect reaches[i] > reaches[i - 1] + 5 }
}

test "a patch by any edge of the frame holds through a pull along that edge, and the swing back" {
  set_time_limit(2m)
  turn = F64(each(0..4)) * pi / 2.0
  (patch, along) = (mesh.middle + point(-450.0, 0.0).turned(turn), point(0.0, 30.0).turned(turn))
  var rig = Rig()
  rub(edit rig, Stack(), patch, patch)
  expect rig.bonds.all.size == 3 * 29

  var stroke = Stroke.begin(edit rig, :pull, :black, patch)
  for step in 1..=480 {
    stroke.follow(edit rig, patch + along * (F64(min(step, 240)) / 240.0))
    expect rig.step(cling_for(6)).is_empty()
  }

  stroke.finish(edit rig)
  expect run(edit rig, 6.0, cling: cling_for(6)) == 0
}

// The two ends of each bond, which are found without asking the bond.
fn ends_of(rig: Rig) -> List<(Point, Point)> {
  rig.bonds.all.map(bond => {
    (upper, lower) = (rig.sheets[Int(bond.upper)].shape, rig.sheets[Int(bond.lower)].shape)
    (upper.position_of(bond.upper_place), lower.position_of(bond.lower_place))
  })
}

// A tick opens a gap of about 3 on flat sheets, and more where a pin's grip holds the patch back.
// When cyan is dragged, two of its bonds take more, on the edge that faces magenta's pins.
table widest_gap(handling: Handling, dragged_ink: Ink, upper: Ink, x: Int, y: Int) -> F64 {
  :quarter_turn     | :cyan | :cyan | 300 | 700 => 7.5
  :quarter_turn     | _     | _     | _   | _   => 7.0
  :pull_against_pin | :cyan | :cyan | 300 | 700 => 5.0
  :pull_against_pin | :cyan | :cyan | 250 | 725 => 5.0
  _                 | _     | _     | _   | _   => 4.0
}

test "a patch that's pressed on folded sheets moves as one, whichever sheet is dragged" {
  set_time_limit(3m)
  (handling, ink) = (each(Handling.all), each(Ink.cyan, Ink.magenta, Ink.black))

  // A twist's pin has a grip that reaches the patch, and holds it back.
  least_move = if handling == :quarter_turn { 7.0 } else { 20.0 }
  var rig = handled(handling, :magenta)
  _ = run(edit rig, 4.0)
  patch = point(300.0, 780.0)
  rub(edit rig, Stack(), patch, patch)
  pressed = ends_of(rig)
  expect pressed.size > 60

  limits = rig.bonds.all.map(bond => {
    at = bond.position(rig.sheets)
    widest_gap(
      handling,
      ink,
      bond.upper,
      at.x.round().to_int_clamped(0, 1000),
      at.y.round().to_int_clamped(0, 1000),
    )
  })

  var stroke = Stroke.begin(edit rig, :pull, ink, patch)
  for step in 0..240 {
    stroke.follow(edit rig, patch + point(F64(min(step, 120)) / 2.0, 0.0))
    expect rig.step(cling_for(10)).is_empty()
    for i, (upper, lower) in ends_of(rig) { expect upper.distance_to(lower) < limits[i] }
  }

  for i, (upper, lower) in ends_of(rig) {
    expect upper.x - pressed[i].0.x > least_move and lower.x - pressed[i].1.x > least_move
  }
}

fn stretched_cyan() -> Rig {
  var rig = Rig()
  handling.pin_a_drag(edit rig, :pull, :cyan, point(100.0, 500.0), point(600.0, 500.0))
  _ = run(edit rig, 6.0)
  rig
}

test "a sheet that's stretched thin still clings where it's pressed" {
  var rig = stretched_cyan()
  rig.press((:cyan, :magenta), point(100.0, 650.0), thumb_radius)
  expect rig.bonds.all.size == 37
}

test "a stretched sheet isn't bonded twice when it changes places with its neighbor" {
  var rig = stretched_cyan()
  rig.press((:cyan, :magenta), point(800.0, 800.0), thumb_radius)
  count = rig.bonds.all.size
  rig.press((:magenta, :cyan), point(800.0, 800.0), thumb_radius)
  expect count > 0 and rig.bonds.all.size == count
}

test "a thumb bonds the same spots once each, whatever the sheets' shapes and order" (
  drags: [Drag; 3],
  at: (u8, u8),
) {
  set_time_limit(3m)
  center = point(F64(at.0), F64(at.1)) * (mesh.side / 255.0)
  spots = mesh.Shape.flat().nodes.filter(spot => {
    spot.distance_to(center) <= 80.0 and spot == spot.clamped(25.0, 975.0)
  })

  var rig = dragged(drags), stack = Stack()
  rub(edit rig, stack, center, center)
  for to in 0..3 { stack.move(3, to) }
  rub(edit rig, stack, center, center)
  expect rig.bonds.all.size == 3 * spots.size
  for pair in Stack().touching() {
    bonds = rig.bonds.all.filter(bond => (bond.upper, bond.lower) == pair)
    for spot in spots {
      expect bonds.any(bond => bond.position(rig.sheets).distance_to(spot) < 0.001)
    }
  }
}
