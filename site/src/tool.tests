import ./handling { Tenth, on_grid }
import ./point { point }
import ./rig { run }

fn tack_a_pin(edit rig: Rig, at: Point) -> Bool {
  Stroke.begin(edit rig, :pull, :cyan, at).pin(edit rig)
}

test "pins run out at the limit, counting those that aren't in yet" {
  var rig = Rig()
  for i in 0..most_pins {
    expect tack_a_pin(edit rig, point(100.0 + 30.0 * F64(i), 500.0))
  }

  expect not tack_a_pin(edit rig, point(500.0, 200.0))
  _ = rig.step(1.0)
  expect rig.located_pins().size == 24 and rig.hands.is_empty()
}

test "pulling out all the pins stops one that was on its way" {
  var rig = Rig()
  expect tack_a_pin(edit rig, mesh.middle)
  rig.remove_all_pins()
  _ = rig.step(1.0)
  expect rig.located_pins().is_empty()
}

test "a pull stops at the frame, and a twist at a quarter turn" {
  var rig = Rig()
  far = point(9000.0, -9000.0)
  expect Stroke.begin(edit rig, :pull, :cyan, mesh.middle).pose_at(far).shift
    == point(500.0, -500.0)
  expect Stroke.begin(edit rig, :twist, :cyan, mesh.middle).pose_at(far).turn == pi / 2.0
}

// Holds a drag until the sheet is still, and pins it. Returns how far any rubber moves after that.
fn slip_after_pinning(tool: Tool, from: Point, by: Point) -> F64 {
  var rig = Rig()
  var stroke = Stroke.begin(edit rig, tool, :cyan, from)
  stroke.follow(edit rig, from + by)
  _ = run(edit rig, 5.0)
  held = rig.snapshots()[0]
  expect stroke.pin(edit rig)
  _ = run(edit rig, 3.0)
  expect rig.located_pins().size == 1
  rig.snapshots()[0].furthest_from(held)
}

test "a pin holds a pull that's only as long as from one dot to the next" {
  expect slip_after_pinning(:pull, mesh.middle, point(7.0, 0.0)) < 0.1
}

// The drags run from half a unit to 512, since each doubling matters as much to the pattern.
test "a pin holds a drag of any length, to within a unit all over the sheet" (
  twists: Bool,
  from: (Tenth, Tenth),
  doublings: Tenth,
  direction: u8,
) {
  set_time_limit(2m)
  by = point(F64(2.pow(doublings)) / 2.0, 0.0).turned(F64(direction))
  expect slip_after_pinning(if twists { :twist } else { :pull }, on_grid(from), by) < 1.0
}

test "a click on a fold puts its pin under the pointer" {
  var rig = handling.handled(:pull_across, :cyan)
  _ = run(edit rig, 6.0)
  expect tack_a_pin(edit rig, point(700.0, 550.0))
  _ = rig.step(1.0)
  expect rig.located_pins()[1].position.distance_to(point(700.0, 550.0)) < 0.001
}
