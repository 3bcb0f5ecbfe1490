// Smoothing a sheet of the rig. The page's button and key are tried in smooth_button.tests.
import random
import ./easing { parted_under_drag }
import ./grip { Pose }
import ./hand { Leaving }
import ./handling {
  Drag, Handling, Tenth, anywhere, distance_of, dragged, handled, is_flat, on_grid, pin_a_drag,
  straying_of,
}
import ./ink { Ink }
import ./mesh { Shape, middle }
import ./point { Point, point }
import ./rig { Rig, run }
import ./stack { Stack }
import ./thumb { Stickiness, cling_for }
import ./tool { Stroke, Tool }
import ./trick { Trick }

fn Rig.shape_of(self, ink: Ink) -> Shape { @sheets[Int(ink)].shape }

test "however a free sheet was handled, it's as good as new at once, and no other is touched" {
  var rig = handled(each(Handling.all), :magenta)
  pin_a_drag(edit rig, :pull, :cyan, point(300.0, 300.0), point(330.0, 310.0))
  before = rig
  rig.smooth(:magenta)
  expect rig.sheets[Int(Ink.magenta)] == Rig().sheets[0]
  expect rig.sheets[Int(Ink.cyan)] == before.sheets[Int(Ink.cyan)] and rig.pin_count() == 1
}

test "a pin that's on its way into the sheet never arrives, and the others do" {
  var rig = Trick.rosettes.set_up()
  _ = run(edit rig, 1.0)
  rig.smooth(:cyan)
  expect rig.located_hands().map(hand => hand.ink) == [:black, :magenta]
  _ = run(edit rig, 3.0)
  expect rig.located_pins().map(pin => pin.ink) == [:magenta, :black]
    and is_flat(rig.shape_of(:cyan))
}

// All four sheets are pressed together at the middle, and then one is pulled there and pinned.
fn pressed_and_pulled(ink: Ink) -> Rig {
  var rig = Rig()
  thumb.rub(edit rig, Stack(), middle, middle)
  id = rig.grab(ink, middle, :pull, pace: 2.0)
  rig.steer(id, Pose { shift: point(40.0, 0.0) })
  rig.let_go(id, leaving: Leaving { seconds: 2.0, leaves_pin: true })
  expect run(edit rig, 8.0, cling: cling_for(10)) == 0
  rig
}

test "sheets that only followed the smoothed one go flat with it, and keep the weakest cling" {
  ink = each(Ink.magenta, Ink.black)
  var rig = pressed_and_pulled(ink)
  rig.smooth(ink)
  expect run(edit rig, 0.5, cling: cling_for(1)) == 0
  expect rig.bonds.all.size == 3 * 37 and Ink.all.all(it => is_flat(rig.shape_of(it)))
}

test "a sheet that clings to a pinned one, even by way of others, isn't torn from it" {
  var rig = pressed_and_pulled(:cyan)
  (pins, still) = (rig.located_pins(), rig.snapshots())
  rig.smooth(:black)
  expect run(edit rig, 1.0, cling: cling_for(10)) == 0
  expect rig.located_pins() == pins and not is_flat(rig.shape_of(:black))
  for i, sheet in rig.snapshots() { expect sheet.furthest_from(still[i]) < 0.1 }
}

// Black is pinned this far to the right, and only then pressed to the three flat sheets.
fn pressed_out_of_register(by: F64) -> Rig {
  var rig = Rig()
  pin_a_drag(edit rig, :pull, :black, middle, middle + point(by, 0.0))
  _ = run(edit rig, 8.0)
  thumb.rub(edit rig, Stack(), middle, middle)
  rig
}

// Black follows a pinned cyan at the middle, and has a pinned pull of its own.
fn held_by_cyan() -> Rig {
  var rig = pressed_and_pulled(:cyan)
  pin_a_drag(edit rig, :pull, :black, point(800.0, 250.0), point(800.0, 210.0))
  _ = run(edit rig, 8.0, cling: cling_for(10))
  rig
}

// The slow way: black's pins are pulled out one by one, and it's left to shiver.
fn left_to_shiver(take rig: Rig, cling: F64) -> Rig {
  for pin in rig.located_pins() {
    if pin.ink == :black { rig.remove_pin(pin.id) }
  }

  _ = run(edit rig, 10.0, cling: cling)
  rig
}

test "a sheet that cling holds eases, in a second, to where it would have shivered to in ten" {
  set_time_limit(2m)
  var rig = if each(true, false) { held_by_cyan() } else { pressed_out_of_register(40.0) }
  rest = left_to_shiver(rig, cling_for(10)).snapshots()[3]
  expect rest.furthest_from(Rig().snapshots()[3]) > 10.0
  rig.smooth(:black)

  // It only ever gets nearer, but for the rounding of a snapshot.
  var distance = rig.snapshots()[3].furthest_from(rest)
  expect distance > 15.0
  for quarter in 1..=12 {
    expect run(edit rig, 0.25, cling: cling_for(10)) == 0
    now = rig.snapshots()[3].furthest_from(rest)
    expect now < distance + 0.05 and (quarter < 4 or now < 0.2)
    distance = now
  }
}

test "cling that can't take the smoothed sheet's pull peels, and then the sheet is flat" {
  (by, stickiness) = each((200.0, 3), (40.0, 2))
  var rig = pressed_out_of_register(by)
  rig.smooth(:black)
  expect rig.bonds.all.size == 3 * 37 and not is_flat(rig.shape_of(:black))
  expect run(edit rig, 0.75, cling: cling_for(stickiness)) == 37
  expect rig.sheets[3] == Rig().sheets[3]
}

test "a sheet that another's hand is dragging is flat as soon as it's let go" {
  var rig = Rig()
  thumb.rub(edit rig, Stack(), middle, middle)
  id = rig.grab(:black, middle, :pull, pace: 1.0)
  rig.steer(id, Pose { shift: point(40.0, 0.0) })
  rig.let_go(id, leaving: Leaving { seconds: 1.0 })
  _ = run(edit rig, 0.5, cling: cling_for(6))
  rig.smooth(:cyan)
  expect run(edit rig, 0.4, cling: cling_for(6)) == 0
  expect rig.hands.size == 1 and not is_flat(rig.shape_of(:cyan))
  expect run(edit rig, 0.2, cling: cling_for(6)) == 0 and is_flat(rig.shape_of(:cyan))
}

const corner = Point { x: 250.0, y: 750.0 }

// How far black's corner goes past its resting place, once a hand that has pulled it lets go.
fn overshoot(take rig: Rig, hand: Int) -> F64 {
  rig.steer(hand, Pose { shift: point(20.0, 0.0) })
  _ = run(edit rig, 0.3, cling: cling_for(10))
  rig.let_go(hand)
  var leftmost = mesh.side, x = 0.0
  for _ in 0..800 {
    _ = run(edit rig, 0.01, cling: cling_for(10))
    x = rig.sheets[3].shape.position_of(mesh.place_at(corner)).x
    leftmost = min(leftmost, x)
  }

  x - leftmost
}

test "a sheet that's still easing is springy at once for a new hand, or one that was on another" {
  set_time_limit(2m)
  var rig = pressed_out_of_register(10.0)
  thumb.rub(edit rig, Stack(), corner, corner)
  early = if each(true, false) { some(rig.grab(:yellow, corner, :pull)) } else { none }
  rig.smooth(:black)
  _ = run(edit rig, 0.05, cling: cling_for(10))
  hand = early else rig.grab(:black, corner, :pull)
  expect overshoot(rig, hand) > 3.0
}

test "once a smoothed sheet is at rest, pulling out another's pin sets it shivering as usual" {
  var rig = held_by_cyan()
  rig.smooth(:black)
  _ = run(edit rig, 3.0, cling: cling_for(10))
  rig.remove_all_pins()
  _ = run(edit rig, 0.5, cling: cling_for(10))
  expect rig.sheets[3].shape.position_of(mesh.place_at(middle)).x < 495.0
}

test "a sheet that clings to one that strains at the frame doesn't make it twitch" {
  set_time_limit(2m)
  var rig = handled(each(Handling.all), :cyan)
  _ = run(edit rig, 10.0)
  thumb.rub(edit rig, Stack(), middle, middle)
  still = rig.snapshots()
  rig.smooth(:black)
  for _ in 0..120 {
    expect rig.step(cling_for(1)).is_empty()
    for i, sheet in rig.snapshots() { expect sheet.furthest_from(still[i]) < 0.1 }
  }
}

test "however sheets are dragged and pressed, two that are smoothed soon lie still" (
  drags: [Drag; 2],
  last: Drag,
) {
  set_time_limit(5m)
  var rig = dragged(drags)
  thumb.rub(edit rig, Stack(), on_grid(last.from), on_grid(last.from))
  pin_a_drag(edit rig, :pull, last.ink, on_grid(last.from), on_grid(last.to))
  inks = [last.ink, drags[0].ink]
  others = rig.located_pins().filter(pin => not inks.has(pin.ink))
  for ink in inks { rig.smooth(ink) }
  _ = run(edit rig, 2.0)
  still = rig.snapshots()
  _ = run(edit rig, 0.3)
  expect rig.located_pins() == others and rig.layout().flaw() is none
  for ink in inks {
    expect rig.snapshots()[Int(ink)].furthest_from(still[Int(ink)]) < 0.5
  }
}

// Smooths a sheet and watches it for four seconds. Returns how many bonds parted. If none did, it
// has to have gone straight to where it ends up, and been there from a second on.
fn expect_to_ease(take rig: Rig, ink: Ink, cling: F64) -> Int {
  var shapes: List<Shape> = [rig.shape_of(ink)], parted = 0
  rig.smooth(ink)
  for _ in 0..160 {
    for _ in 0..6 { parted += rig.step(cling).size }
    shapes.push(rig.shape_of(ink))
  }

  if parted > 0 { return parted }
  rest = shapes[160]
  for shape in shapes { expect straying_of(shape, shapes[0], rest) < 1.0 }

  // On the page, a second may take in only nine tenths of a second's ticks.
  for shape in shapes[36..] { expect distance_of(shape, rest) < 0.2 }
  0
}

test "however a sheet clings, it goes straight to rest in a second, and parts no more than by drag" (
  held: Drag,
  pressed: (Tenth, Tenth),
  last: Drag,
  stickiness: Stickiness,
  is_swinging: Bool,
) {
  set_time_limit(5m)
  cling = cling_for(stickiness)
  var rig = dragged([held])
  _ = run(edit rig, 1.0)
  thumb.rub(edit rig, Stack(), on_grid(pressed), on_grid(pressed))
  tool: Tool = if last.twists { :twist } else { :pull }
  pin_a_drag(edit rig, tool, last.ink, on_grid(last.from), on_grid(last.to))
  _ = run(edit rig, if is_swinging { 0.0 } else { 3.0 }, cling: cling)
  parted = expect_to_ease(rig, last.ink, cling)
  if parted > 0 {
    expect parted <= parted_under_drag(rig, last.ink, cling, 960)
  }
}

fn pin_a_random_drag(edit rig: Rig, edit dice: random.Rng, ink: Ink, longest: F64) {
  from = anywhere(edit dice)
  by = point(longest * dice.float(), 0.0).turned(6.3 * dice.float())
  pin_a_drag(edit rig, if dice.below(2) == 0 { :twist } else { :pull }, ink, from, from + by)
}

// Most of the drawn drags above are long enough to peel, so these are gentler, with longer rubs.
test "a sheet that's been rubbed to distorted ones goes straight to rest too" {
  set_time_limit(5m)
  var dice = random.new(each(0..24)), rig = Rig()
  cling = cling_for(10)
  for _ in 0..2 {
    pin_a_random_drag(edit rig, edit dice, Ink.all[dice.below(4)], 150.0)
  }

  _ = run(edit rig, 1.0)
  for _ in 0..=dice.below(3) {
    thumb.rub(edit rig, Stack(), anywhere(edit dice), anywhere(edit dice))
  }

  ink = Ink.all[dice.below(4)]
  pin_a_random_drag(edit rig, edit dice, ink, 300.0)
  _ = run(edit rig, 3.0 * dice.float(), cling: cling)
  expect expect_to_ease(rig, ink, cling) == 0
}

// Black has a pinned twist, and clings to a pinned cyan, far from that.
fn twisted_beside_a_pin() -> Rig {
  var rig = Rig()
  pin_a_drag(edit rig, :pull, :cyan, point(300.0, 300.0), point(330.0, 310.0))
  _ = run(edit rig, 2.0)
  thumb.rub(edit rig, Stack(), point(150.0, 150.0), point(150.0, 150.0))
  pin_a_drag(edit rig, :twist, :black, point(600.0, 600.0), point(800.0, 600.0))
  _ = run(edit rig, 2.0)
  rig
}

test "a sheet goes straight to rest though a hand is on one that it clings to, or is leaving a pin" {
  var rig = twisted_beside_a_pin()
  var stroke = Stroke.begin(edit rig, :pull, :cyan, point(700.0, 300.0))
  stroke.follow(edit rig, point(740.0, 300.0))
  if each(true, false) { expect stroke.pin(edit rig) }
  _ = run(edit rig, each(0.0, 0.3))
  expect expect_to_ease(rig, :black, cling_for(6)) == 0
}

type Change = pins_out | press | weaker_cling | smooth_another

test "a sheet whose resting place changes on the way goes straight on to the new one" {
  var rig = twisted_beside_a_pin(), cling = cling_for(10)
  rig.smooth(:black)
  _ = run(edit rig, 0.1, cling: cling)
  match each(Change.all) {
    :pins_out => rig.remove_all_pins()
    :press => thumb.rub(edit rig, Stack(), point(700.0, 500.0), point(700.0, 500.0))
    :weaker_cling => cling = cling_for(5)
    :smooth_another => rig.smooth(:cyan)
  }

  expect expect_to_ease(rig, :black, cling) == 0
}
