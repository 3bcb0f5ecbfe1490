import ./mesh { Shape }
import ./point { point }

// Runs the rig, and returns how many bonds gave way.
pub fn run(edit rig: Rig, seconds: F64, cling: F64 = 3.0) -> Int {
  var parted = 0
  for _ in 0..(seconds / tick).to_int_clamped(0, 100_000) { parted += rig.step(cling).size }
  parted
}

// How far the rubber from `home` has moved.
fn shift_of(rig: Rig, ink: Ink, home: Point = mesh.middle) -> Point {
  rig.sheets[Int(ink)].shape.position_of(mesh.place_at(home)) - home
}

fn pull(edit rig: Rig, ink: Ink, by: Point, from: Point = mesh.middle) -> Int {
  id = rig.grab(ink, from, :pull, pace: 4.0)
  rig.steer(id, Pose { shift: by })
  id
}

fn pressed_rig(radius: F64) -> Rig {
  var rig = Rig()
  rig.press((:cyan, :magenta), mesh.middle, radius)
  rig
}

test "a hand moves only the sheet that it holds" {
  var rig = Rig()
  _ = pull(edit rig, :yellow, point(0.0, 100.0))
  _ = run(edit rig, 1.5)
  expect shift_of(rig, :yellow).y > 85.0
  expect shift_of(rig, each(Ink.cyan, Ink.magenta, Ink.black)) == Point {}
}

test "a gentle pull carries the pressed sheet along, and they come home together" {
  var rig = pressed_rig(100.0)
  id = pull(edit rig, :cyan, point(60.0, 0.0))
  expect run(edit rig, 1.5) == 0
  expect shift_of(rig, :magenta).x > 40.0
  expect shift_of(rig, :magenta).distance_to(shift_of(rig, :cyan)) < 1.0
  rig.let_go(id)
  expect run(edit rig, 7.0) == 0
  expect rig.snapshots() == Rig().snapshots()
}

test "a hard pull peels weak cling from its edge inward, and strong cling holds" {
  var rig = pressed_rig(100.0), sticky = pressed_rig(100.0)
  _ = pull(edit rig, :cyan, point(250.0, 0.0))
  _ = pull(edit sticky, :cyan, point(250.0, 0.0))
  expect run(edit sticky, 2.0, cling: 30.0) == 0

  var first = List<Bond>()
  for _ in 0..480 {
    if first.is_empty() { first = rig.step(2.0) }
  }

  expect not first.is_empty()
  for bond in first {
    expect Shape.flat().position_of(bond.upper_place).distance_to(mesh.middle) > 75.0
  }

  _ = run(edit rig, 4.0, cling: 2.0)
  expect rig.bonds.all.is_empty() and shift_of(rig, :magenta).length() < 1.0
}

test "sheets that nobody pulls never part, however weak their cling" {
  var rig = pressed_rig(200.0)
  expect run(edit rig, 0.5, cling: 0.0) == 0
}

test "a hand leaves a pin that a second hand can't shift" {
  var rig = Rig()
  id = pull(edit rig, :black, point(80.0, 0.0))
  rig.let_go(id, leaving: Leaving { seconds: 1.5, leaves_pin: true })
  expect rig.pin_count() == 1
  _ = run(edit rig, 2.0)
  expect rig.hands.is_empty() and rig.pin_count() == 1
  pinned = shift_of(rig, :black)
  expect pinned.x > 65.0

  _ = pull(edit rig, :black, point(-300.0, 200.0))
  _ = run(edit rig, 1.0)
  expect shift_of(rig, :black) == pinned
  rig.remove_pin(id)
  _ = run(edit rig, 1.0)
  expect shift_of(rig, :black).x < -150.0
}

test "two hands on one sheet both pull at once" {
  var rig = Rig()
  (left, right) = (point(250.0, 500.0), point(750.0, 500.0))
  _ = pull(edit rig, :cyan, point(0.0, -90.0), from: left)
  _ = pull(edit rig, :cyan, point(0.0, 90.0), from: right)
  _ = run(edit rig, 1.5)
  expect shift_of(rig, :cyan, home: left).y < -60.0 and shift_of(rig, :cyan, home: right).y > 60.0
}

data Move { ink: Ink, hold: Hold, at: (u8, u8), by: (i8, i8), turn: i8, presses: Bool, pins: Bool }

test "no rough handling takes rubber off the frame" (moves: [Move; 3]) {
  set_time_limit(120s)
  var rig = Rig()
  for move in moves {
    at = point(F64(move.at.0), F64(move.at.1)) * (mesh.side / 255.0)
    if move.presses {
      rig.press((move.ink, Ink.all[(Int(move.ink) + 1) % 4]), at, 80.0)
    }

    id = rig.grab(move.ink, at, move.hold, pace: 60.0)
    rig.steer(id, Pose { shift: point(F64(move.by.0), F64(move.by.1)) * 8.0, turn: F64(move.turn) })
    rig.let_go(id, leaving: Leaving { seconds: 0.04, leaves_pin: move.pins })
    _ = run(edit rig, 0.05, cling: 30.0)
  }

  for sheet in rig.sheets {
    expect sheet.shape.nodes.all(node => node == node.clamped(0.0, mesh.side))
  }
}
