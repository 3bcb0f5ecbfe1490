// A short cut for sheets that are easing to rest. No drag is both quick and free of overshoot, so
// they're eased out of sight, on a copy, and then go straight to where that ended up. If the copy
// parts any cling there's no short cut, so just the same cling parts as would without it.
import ./cling { Bonds }
import ./grip { Pose }
import ./hand { Hand }
import ./ink { Ink }
import ./motion { move_sheets }
import ./rig
import ./sheet { Sheet, pins_held }

// All that settles where some sheets come to rest. The pins and the hands are given by their ids.
pub data Terms {
  inks: List<Ink>,
  bonds: Bonds,
  pins: List<Int>,
  goals: List<(Int, Pose)>,
  cling: F64,
}

// That's two fifths of a second, so even a glide that has to be planned twice is over in one.
const glide_ticks = 96

data Way { from: List<Sheet>, to: List<Sheet>, ticks_left: Int = glide_ticks }

// It has no way if there's no short cut, or once it has arrived.
pub type Glide { pub readonly terms: Terms, way: Way? }

pub fn Glide.new(take terms: Terms, sheets: [Sheet], hands: Map<Int, Hand>) -> Glide {
  way = at_rest(terms, sheets, hands).map(to => Way { from: sheets, to })
  Glide { terms, way }
}

pub fn Glide.is_under_way(self) -> Bool { @way is not none }

// Puts the sheets a tick further along. A bond's gap goes evenly from what it was to what it will
// be, so it's never more than the cling.
pub fn Glide.advance(edit self, edit sheets: [Sheet]) {
  claim every i in 0..sheets.size { pins_held(old sheets[i], sheets[i]) }

  edit way = @way else return
  way.ticks_left -= 1
  left = (F64(way.ticks_left) / F64(glide_ticks)).powi(2)
  for ink in @terms.inks {
    sheets[Int(ink)].lay_between(way.from[Int(ink)], way.to[Int(ink)], left)
  }

  if way.ticks_left == 0 { @way = none }
}

// Easing brings the longest pull to within a tenth of a unit of rest in these two seconds.
const most_ticks = 480

// It's as near as that once no node has moved this far in any of so many ticks running. One tick
// won't do, since a swing is still as it turns.
const slow_move = 2e-3
const slow_ticks = 24

// The sheets as easing would leave them. It's none if that would part any cling, or if a trick's
// hand is still taking them somewhere.
fn at_rest(terms: Terms, sheets: [Sheet], hands: Map<Int, Hand>) -> List<Sheet>? {
  var trial: List<Sheet> = copy sheets, holding = copy hands, slow = 0
  holding.retain((_, hand) => terms.inks.has(hand.ink))
  if holding.any((_, hand) => hand.belongs_to_a_trick()) { return none }
  for _ in 0..most_ticks {
    for _, edit hand in holding { hand.move(sheet.tick) }
    before = terms.inks.map(ink => (ink, trial[Int(ink)].shape))
    move_sheets(edit trial, terms.bonds, holding)
    slow = if rig.calm(edit trial, before) < slow_move { slow + 1 } else { 0 }
    if terms.bonds.all.any(bond => bond.pull(trial) > terms.cling) { return none }
    if slow == slow_ticks { break }
  }

  trial
}
