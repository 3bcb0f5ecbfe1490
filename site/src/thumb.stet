// A thumb that presses the stack together.
import ./point { Point }
import ./rig { Rig }
import ./stack { Stack }

pub const thumb_radius = 80.0

// Presses each sheet on the table onto the next, all along a line, since a quick pointer moves
// further between two events than a thumb is wide.
pub fn rub(edit rig: Rig, stack: Stack, from: Point, to: Point) {
  presses = (from.distance_to(to) / (thumb_radius / 2.0)).to_int_clamped(0, 50) + 1
  for i in 1..=presses {
    at = from + (to - from) * (F64(i) / F64(presses))
    for pair in stack.touching() { rig.press(pair, at, thumb_radius) }
  }
}

// The setting of the cling slider.
pub type Stickiness = Int where 1 <= it <= 10

// At the weakest, any pull peels the sheets apart. At the strongest, they can be dragged across a
// quarter of the print.
pub fn cling_for(stickiness: Stickiness) -> F64 { 0.1 * F64(stickiness * stickiness) }
