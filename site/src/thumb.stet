// A thumb that presses the stack together.
import ./point { Point }
import ./rig { Rig }
import ./stack { Stack }

pub const thumb_radius = 80.0

// Presses each sheet on the table onto the next, all along a line, since a quick pointer moves
// further between two events than a thumb is wide.
pub fn rub(edit rig: Rig, stack: Stack, from: Point, to: Point) {
  claim identical(rig.sheets, old rig.sheets) and rig.bonds.all.size >= old rig.bonds.all.size
  claim identical(rig.bonds.all[..old rig.bonds.all.size], old rig.bonds.all[..])

  // A new bond uses no more than a tenth of even the weakest cling, so pressing never tears.
  claim every bond in rig.bonds.all[old rig.bonds.all.size..] {
    every stickiness: Stickiness { bond.pull(rig.sheets) <= cling_for(stickiness) / 10.0 }
  }

  // A lifted sheet isn't pressed, and no sheet clings to itself.
  claim every bond in rig.bonds.all[old rig.bonds.all.size..] {
    stack.is_on_table(bond.upper) and stack.is_on_table(bond.lower) and bond.upper != bond.lower
  }

  presses = (from.distance_to(to) / (thumb_radius / 2.0)).to_int_clamped(0, 50) + 1
  for i in 1..=presses {
    at = from + (to - from) * (F64(i) / F64(presses))
    for pair in stack.touching() { rig.press(pair, at, thumb_radius) }
  }
}

// The setting of the cling slider.
pub type Stickiness = Int where 1 <= it <= 10

// At the weakest, any pull peels the sheets apart. At the strongest, they can be dragged across a
// quarter of the print.
pub fn cling_for(stickiness: Stickiness) -> F64 { 0.1 * F64(stickiness * stickiness) }

// Each step up the slider holds at least a fifth more than the one before.
pub proof fn a_higher_setting_clings_harder(weaker: Stickiness, stronger: Stickiness) {
  claim cling_for(weaker) > 0.0
  claim if weaker < stronger { cling_for(stronger) >= 1.2 * cling_for(weaker) }
}
