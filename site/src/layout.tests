import random
import ./grip { Pose }
import ./hand { Leaving }
import ./handling { Drag, Handling, anywhere, dragged, handled, on_grid, pin_a_drag }
import ./mesh { middle }
import ./opening
import ./rig { Rig, run }
import ./stack { Stack }
import ./thumb { cling_for }
import ./trick { Trick }

fn laid_out_again(rig: Rig, cling: F64 = 3.0) -> Rig { opening.laid_out(rig.layout(), cling) }

// Runs a copy of a rig that's at rest, and looks at it after every tick of a second.
fn expect_to_stay_at_rest(rig: Rig, cling: F64) {
  var again = laid_out_again(rig, cling: cling)
  still = rig.snapshots()
  for _ in 0..240 {
    expect again.step(cling).is_empty()
    for i, sheet in again.snapshots() { expect sheet.furthest_from(still[i]) < 0.1 }
  }
}

test "rubber that's pinned at rest stays at rest, even where it strains at the frame" {
  set_time_limit(2m)
  var rig = handled(each(Handling.all), :magenta)
  _ = run(edit rig, 10.0)
  expect_to_stay_at_rest(rig, 3.0)
}

test "cling that's under strain stays at rest, with no more cling than it needs" {
  set_time_limit(2m)
  var rig = Rig()
  thumb.rub(edit rig, Stack(), middle, middle)
  id = rig.grab(:black, middle, :pull, pace: 1.0)
  rig.steer(id, Pose { shift: point(each(10.0, 40.0, 300.0), 0.0) })
  rig.let_go(id, leaving: Leaving { seconds: 4.0, leaves_pin: true })
  expect run(edit rig, 12.0, cling: cling_for(10)) == 0
  hardest = rig.bonds.all.map(bond => bond.pull(rig.sheets)).max() else panic("nothing clings")
  expect_to_stay_at_rest(rig, hardest * 1.01)
}

test "a swinging sheet starts again from rest, without its hand" {
  var rig = Rig()
  rig.steer(rig.grab(:cyan, middle, :pull), Pose { shift: point(100.0, 0.0) })
  _ = run(edit rig, 0.1)
  var again = laid_out_again(rig)
  expect again.hands.is_empty() and again.pin_count() == 0 and again.snapshots() == rig.snapshots()

  // The first goes on to the right, and the second falls back.
  x = rig.sheets[0].shape.position_of(mesh.place_at(middle)).x
  _ = rig.step(3.0)
  _ = again.step(3.0)
  expect rig.sheets[0].shape.position_of(mesh.place_at(middle)).x > x + 1.0
  expect x - 0.5 < again.sheets[0].shape.position_of(mesh.place_at(middle)).x < x
}

test "a pin that's on its way is put in where its hand has got to" {
  var rig = Trick.rosettes.set_up()
  _ = run(edit rig, 1.0)
  var again = laid_out_again(rig)
  _ = run(edit again, 1.0)
  expect rig.located_pins().is_empty() and again.located_pins().size == 3
  for hand in rig.located_hands() {
    expect again.located_pins().any(pin => pin.ink == hand.ink and pin.position == hand.position)
  }
}

test "whatever the tools make has no flaw, and is laid out again just as it was" (
  drags: [Drag; 2],
  last: Drag,
) {
  set_time_limit(5m)
  var rig = dragged(drags)
  thumb.rub(edit rig, Stack(), on_grid(last.from), on_grid(last.from))
  pin_a_drag(edit rig, :pull, last.ink, on_grid(last.from), on_grid(last.to))
  expect rig.layout().flaw() is none and laid_out_again(rig).layout() == rig.layout()
}

test "no trick has a flaw" {
  var rig = each(Trick.all).set_up()
  _ = run(edit rig, 1.0)
  expect rig.layout().flaw() is none
}

// The flaw in a layout that has one pin and some cling, once it has been changed.
fn flaw_after(change: fn(edit Layout)) -> Flaw? {
  var rig = Rig()
  thumb.rub(edit rig, Stack(), middle, middle)
  rig.let_go(rig.grab(:cyan, middle, :tack), leaving: Leaving { seconds: 0.0, leaves_pin: true })
  var layout = rig.layout()
  change(edit layout)
  layout.flaw()
}

test "rubber can't be outside the frame, off its edge, crushed against it or nowhere" {
  // Node 840 is in the middle, and node 1 is on the top edge.
  expect flaw_after(it => it.sheets[3].coordinates[2 * 840] = 937.5) is none
  (node, x) = each((840, 1200.0), (840, -1.0), (840, 938.0), (840, F64.nan()), (1, 26.0))
  expect flaw_after(it => it.sheets[3].coordinates[2 * node] = x) == :stray_rubber
}

test "there can be 24 pins, and no more" {
  expect flaw_after(it => it.pins = List.filled(24, it.pins[0])) is none
  expect flaw_after(it => it.pins = List.filled(25, it.pins[0])) == :too_many_pins
}

test "a pin has to be on its sheet, with a grip like a hand's" {
  expect flaw_after(it => it.pins[0].place.corner = 40) == :stray_pin
  expect flaw_after(it => it.pins[0].place.down = 1.5) == :stray_pin
  expect flaw_after(it => it.pins[0].grip.reach = 1000.0) == :stray_pin
  expect flaw_after(it => it.pins[0].grip.center.x = F64.nan()) == :stray_pin
  expect flaw_after(it => it.pins[0].grip.pose.shift.y = 1e300) == :stray_pin
  expect flaw_after(it => it.pins[0].grip.pose.turn = 1.6) == :stray_pin
  expect flaw_after(it => it.pins[0].grip.tethers.edit_value(all => all[5].stiffness = -8000.0))
    == :stray_pin
  expect flaw_after(it => it.pins[0].grip.tethers.edit_value(all => all[5].offset.x = 1e300))
    == :stray_pin
  expect flaw_after(it => it.pins[0].grip.tethers.edit_value(all => all[5] = all[4])) == :stray_pin
}

test "a bond joins two different sheets, at places on them, and isn't there twice" {
  expect flaw_after(it => it.bonds[9].lower = it.bonds[9].upper) == :clings_to_itself
  expect flaw_after(it => it.bonds[9].upper_place.right = F64.nan()) == :stray_bond
  expect flaw_after(it => it.bonds[9].lower_place.down = -0.1) == :stray_bond
  expect flaw_after(it => it.bonds[9] = it.bonds[0]) == :stray_bond
}

// A file can have rubber that's scattered all over its range, pinned and bonded anywhere.
fn scattered(seed: Int) -> Layout {
  var dice = random.new(seed)
  shapes = Ink.all.map(_ => Shape {
    nodes: List.filled_by(node_count, node => {
      if mesh.is_on_edge(node) {
        mesh.home_of(node)
      } else {
        mesh.kept_in_range(node, anywhere(edit dice))
      }
    }),
  })

  pins = List.filled_by(24, i => {
    (ink, at) = (Ink.all[dice.below(4)], anywhere(edit dice))
    var grip = hand.Hand(ink, shapes[Int(ink)], at, hand.Hold.all[i % 3]).grip
    grip.pose = Pose { shift: anywhere(edit dice) - at, turn: 3.0 * dice.float() - 1.5 }
    KeptPin { ink, place: mesh.place_at(anywhere(edit dice)), grip }
  })

  // Every other bond has its ends together, so that some hold.
  bonds = List.filled_by(200, i => {
    (upper, lower, at) = (Ink.all[i % 4], Ink.all[(i + 1) % 4], anywhere(edit dice))
    Bond {
      upper,
      upper_place: shapes[Int(upper)].place_under(at),
      lower,
      lower_place: shapes[Int(lower)].place_under(at + point(F64(i % 2) * 300.0, 0.0)),
    }
  })

  Layout { sheets: shapes.map(shape => Tracing(shape)), pins, bonds }
}

test "however wild a layout is, if it has no flaw then its pins hold and it never gets one" {
  set_time_limit(3m)
  layout = scattered(each(0..6))
  expect layout.flaw() is none
  var rig = opening.laid_out(layout, 10.0)
  expect rig.layout().sheets == layout.sheets and rig.bonds.all == layout.bonds
  pins = rig.located_pins()
  _ = run(edit rig, 1.0, cling: 10.0)
  expect pins.size == 24 and rig.located_pins() == pins and rig.layout().flaw() is none
}
