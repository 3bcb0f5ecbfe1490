// Smoothing a sheet of the rig. The page's button is tried in tools_panel.tests.
import ./grip { Pose }
import ./hand { Leaving }
import ./handling { Handling, handled, pin_a_drag }
import ./ink { Ink }
import ./mesh { Shape, middle }
import ./point { point }
import ./rig { Rig, run }
import ./stack { Stack }
import ./thumb { cling_for }
import ./trick { Trick }

fn is_flat(rig: Rig, ink: Ink) -> Bool { rig.sheets[Int(ink)].shape == Shape.flat() }

test "however a free sheet was handled, it's as good as new at once, and no other is touched" {
  var rig = handled(each(Handling.all), :magenta)
  pin_a_drag(edit rig, :pull, :cyan, point(300.0, 300.0), point(330.0, 310.0))
  before = rig
  rig.smooth(:magenta)
  expect rig.sheets[Int(Ink.magenta)] == Rig().sheets[0]
  expect rig.sheets[Int(Ink.cyan)] == before.sheets[Int(Ink.cyan)] and rig.pin_count() == 1
}

test "a pin that's on its way into the sheet never arrives, and the others do" {
  var rig = Trick.rosettes.set_up()
  _ = run(edit rig, 1.0)
  rig.smooth(:cyan)
  expect rig.hand_marks().map(hand => hand.ink) == [:black, :magenta]
  _ = run(edit rig, 3.0)
  expect rig.pin_marks().map(pin => pin.ink) == [:magenta, :black] and is_flat(rig, :cyan)
}

// All four sheets are pressed together at the middle, and then one is pulled there and pinned.
fn pressed_and_pulled(ink: Ink) -> Rig {
  var rig = Rig()
  thumb.rub(edit rig, Stack(), middle, middle)
  id = rig.grab(ink, middle, :pull, pace: 2.0)
  rig.steer(id, Pose { shift: point(40.0, 0.0) })
  rig.let_go(id, leaving: Leaving { seconds: 2.0, leaves_pin: true })
  expect run(edit rig, 8.0, cling: cling_for(10)) == 0
  rig
}

test "sheets that only followed the smoothed one go flat with it, and keep the weakest cling" {
  ink = each(Ink.magenta, Ink.black)
  var rig = pressed_and_pulled(ink)
  rig.smooth(ink)
  expect run(edit rig, 0.5, cling: cling_for(1)) == 0
  expect rig.bonds.all.size == 3 * 37 and Ink.all.all(it => is_flat(rig, it))
}

test "a sheet that clings to a pinned one, even by way of others, isn't torn from it" {
  var rig = pressed_and_pulled(:cyan)
  (pins, still) = (rig.pin_marks(), rig.snapshots())
  rig.smooth(:black)
  expect run(edit rig, 1.0, cling: cling_for(10)) == 0
  expect rig.pin_marks() == pins and not is_flat(rig, :black)
  for i, sheet in rig.snapshots() { expect sheet.furthest_from(still[i]) < 0.1 }
}
