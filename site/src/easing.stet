// How a smoothed sheet comes to rest, along with the sheets that cling to it.
//
// - They're *laid flat* at a stroke, at Smooth or at any later tick, as soon as no pin or hand
//   holds any of them and that would pull on no bond. A jump at any other time would rip cling.
// - Until then they're *easing*, and are *calmed* at every tick, which is to give them more drag.
// - No drag is both quick and free of overshoot, so they also *glide*, in a straight line to where
//   calming a copy of them ended up. That overrides the calming. There's no glide if the copy parts
//   any cling, so the same cling parts as would without it, or while a trick's hand is on them.
// - Easing ends when they lie flat or still, or when a hand takes hold of one of them or moves.
import ./cling { Bond, Bonds }
import ./grip { Pose }
import ./hand { Hand }
import ./ink { Ink }
import ./mesh { Shape }
import ./motion { move_sheets }
import ./sheet { Sheet, pins_held }

// `smoothed` has the sheets that cling has so far kept from lying flat or still.
pub type Easing { smoothed: List<Ink> = [], glide: Glide? = none }

pub fn Easing.new() -> Easing { Easing {} }

// Lays a sheet flat if it can be, and otherwise starts to ease it.
pub fn Easing.start(
  edit self,
  edit sheets: [Sheet],
  bonds: Bonds,
  hands: Map<Int, Hand>,
  ink: Ink,
) {
  @smoothed.retain(other => other != ink)
  if not lay_flat(edit sheets, bonds, hands, ink) { @smoothed.push(ink) }
}

// Whatever a hand moves is as springy as ever.
pub fn Easing.stop(edit self, bonds: Bonds, held: Ink) {
  @smoothed.retain(ink => not bonds.joined_to([ink]).has(held))
}

// This comes before each tick. A glide is planned afresh whenever anything that it rests on has
// changed.
pub fn Easing.plan_glide(
  edit self,
  sheets: [Sheet],
  bonds: Bonds,
  hands: Map<Int, Hand>,
  cling: F64,
) {
  claim identical(@smoothed, old @smoothed)

  held = @smoothed.filter(ink => not can_lie_flat(sheets, bonds, hands, bonds.joined_to([ink])))
  if held.is_empty() {
    @glide = none
    return
  }

  inks = bonds.joined_to(held)
  terms = Terms {
    inks,
    bonds: bonds.under(inks),
    pins: inks.flat_map(ink => sheets[Int(ink)].pins.map(pin => pin.id)),
    goals: hands.filter((_, hand) => inks.has(hand.ink)).map((id, hand) => (id, hand.goal)),
    cling,
  }

  if @glide?.terms != terms { @glide = Glide(terms, sheets, hands) }
}

// The sheets that cling to a smoothed one are calmed with it, or they'd go on shaking it.
pub fn Easing.shapes_to_calm(self, sheets: [Sheet], bonds: Bonds) -> List<(Ink, Shape)> {
  if @smoothed.is_empty() { return [] }
  bonds.joined_to(@smoothed).map(ink => (ink, sheets[Int(ink)].shape))
}

// Rubber that moves less than this in a tick has come to rest.
const resting_move = 1e-5

// This comes after each tick. It calms the sheets that had these shapes before it, then takes them
// along their glide if they have one, and then lays flat any that now can be.
pub fn Easing.advance(
  edit self,
  edit sheets: [Sheet],
  bonds: Bonds,
  hands: Map<Int, Hand>,
  before: [(Ink, Shape)],
) {
  require sheets.size == Ink.all.size
  claim every i in 0..sheets.size { pins_held(old sheets[i], sheets[i]) }

  var is_moving = calm(edit sheets, before) >= resting_move, still_easing = List<Ink>()
  if edit @glide is some(glide) and glide.is_under_way() {
    glide.advance(edit sheets)
    is_moving = true
  }

  for ink in @smoothed {
    is_flat = lay_flat(edit sheets, bonds, hands, ink)
    if not is_flat and is_moving { still_easing.push(ink) }
  }

  @smoothed = still_easing
}

// Whether a bond's pull is what it was, or else a tenth of the weakest cling at most.
pub spec fn is_spared(bond: Bond, before: [Sheet], after: [Sheet]) -> Bool {
  identical(bond.pull(after), bond.pull(before)) or bond.pull(after) <= 0.01
}

// Lays a sheet flat and still, with all that cling to it. Returns false, and changes nothing, if a
// pin or a hand holds any of them, or if that would pull on a bond.
fn lay_flat(edit sheets: [Sheet], bonds: Bonds, hands: Map<Int, Hand>, ink: Ink) -> Bool {
  require sheets.size == Ink.all.size
  claim every i in 0..sheets.size { pins_held(old sheets[i], sheets[i]) }
  claim every bond in bonds.all { is_spared(bond, old sheets, sheets) }
  claim if every bond in bonds.all { bond.upper != ink and bond.lower != ink }
      and old sheets[Int(ink)].pins.is_empty()
      and every _, hand in hands { hand.ink != ink } {
    every i in 0..sheets.size {
      identical(sheets[i], if i == Int(ink) { Sheet() } else { old sheets[i] })
    }
  }

  joined = bonds.joined_to([ink])
  if not can_lie_flat(sheets, bonds, hands, joined) { return false }
  for it in Ink.all {
    if joined.has(it) { sheets[Int(it)] = Sheet() }
  }

  true
}

fn can_lie_flat(sheets: [Sheet], bonds: Bonds, hands: Map<Int, Hand>, joined: [Ink]) -> Bool {
  is_held = joined.any(it => not sheets[Int(it)].pins.is_empty())
    or hands.any((_, hand) => joined.has(hand.ink))
  not is_held and bonds.are_in_register(joined)
}

// Calms the sheets that had these shapes a tick ago, and returns the furthest that any node moved.
fn calm(edit sheets: [Sheet], before: [(Ink, Shape)]) -> F64 {
  claim every i in 0..sheets.size { pins_held(old sheets[i], sheets[i]) }

  var furthest = 0.0
  for (ink, shape) in before { furthest = max(furthest, sheets[Int(ink)].calm(shape)) }
  furthest
}

// All that settles where some sheets come to rest. The pins and the hands are given by their ids.
data Terms { inks: List<Ink>, bonds: Bonds, pins: List<Int>, goals: List<(Int, Pose)>, cling: F64 }

// That's two fifths of a second, so even a glide that has to be planned twice is over in one.
const glide_ticks = 96

data Way { from: List<Sheet>, to: List<Sheet>, ticks_left: Int = glide_ticks }

// It has no way if the sheets can't glide, or once it has arrived.
type Glide { terms: Terms, way: Way? }

fn Glide.new(take terms: Terms, sheets: [Sheet], hands: Map<Int, Hand>) -> Glide {
  way = at_rest(terms, sheets, hands).map(to => Way { from: sheets, to })
  Glide { terms, way }
}

fn Glide.is_under_way(self) -> Bool { @way is not none }

// Puts the sheets a tick further along. A bond's gap goes evenly from what it was to what it will
// be, so it's never more than the cling.
fn Glide.advance(edit self, edit sheets: [Sheet]) {
  claim every i in 0..sheets.size { pins_held(old sheets[i], sheets[i]) }

  edit way = @way else return
  way.ticks_left -= 1
  left = (F64(way.ticks_left) / F64(glide_ticks)).powi(2)
  for ink in @terms.inks {
    sheets[Int(ink)].lay_between(way.from[Int(ink)], way.to[Int(ink)], left)
  }

  if way.ticks_left == 0 { @way = none }
}

// Calming brings the longest pull to within a tenth of a unit of rest in these two seconds.
const most_ticks = 480

// It's as near as that once no node has moved this far in any of so many ticks running. One tick
// won't do, since a swing is still as it turns.
const slow_move = 2e-3
const slow_ticks = 24

// The sheets as calming would leave them. It's none if that would part any cling, or if a trick's
// hand is still taking them somewhere.
fn at_rest(terms: Terms, sheets: [Sheet], hands: Map<Int, Hand>) -> List<Sheet>? {
  var trial: List<Sheet> = copy sheets, holding = copy hands, slow = 0
  holding.retain((_, hand) => terms.inks.has(hand.ink))
  if holding.any((_, hand) => hand.belongs_to_a_trick()) { return none }
  for _ in 0..most_ticks {
    for _, edit hand in holding { hand.move(sheet.tick) }
    before = terms.inks.map(ink => (ink, trial[Int(ink)].shape))
    move_sheets(edit trial, terms.bonds, holding)
    slow = if calm(edit trial, before) < slow_move { slow + 1 } else { 0 }
    if terms.bonds.all.any(bond => bond.pull(trial) > terms.cling) { return none }
    if slow == slow_ticks { break }
  }

  trial
}
