// The tools, and what a drag and a release do to the rig when the tool takes hold of a sheet.
import math { pi }
import ./grip { Pose }
import ./hand { Leaving }
import ./ink { Ink }
import ./point { Point }
import ./rig { Rig, pins_spoken_for }
import ./mesh

pub table Tool | label: Str | hint: Str {
  pull         | "Pull"     | "Drag the print to stretch the sheet. Short pulls make the largest bands."
  twist        | "Twist"    | "Drag left or right to turn the sheet round the spot that you took hold of."
  press        | "Press"    | "Rub the print to stick the sheets together. Then pull, and peel them apart."
}

// A pointer that has hold of a sheet. It keeps the tool and the sheet that it began with.
// `strayed` is the furthest that it has been from its start.
pub data Stroke { tool: Tool, ink: Ink, hand: Int, start: Point, strayed: F64 = 0.0 }

// A stroke that strays no further than this ends in a flick.
const flick_reach = 8.0

// Even a stroke that would flick can pull a sheet by a whole dot, which changes the pattern. A pull
// this short hardly shows.
const faintest_pull = 1.5

// A drag of this length twists a sheet as far as it goes, which is a quarter turn.
const full_twist = 500.0

pub fn Stroke.begin(edit rig: Rig, tool: Tool, ink: Ink, at: Point) -> Stroke {
  Stroke {
    tool,
    ink,
    hand: rig.grab(ink, at, if tool == :twist { :twist } else { :pull }),
    start: at,
  }
}

pub fn Stroke.follow(edit self, edit rig: Rig, to: Point) {
  @strayed = max(@strayed, to.distance_to(@start))
  rig.steer(@hand, @pose_at(to))
}

// The nearest point to `to` that isn't past the end of the stroke's travel.
pub fn Stroke.within_reach(self, to: Point) -> Point {
  if @tool != :twist { return to.clamped(0.0, mesh.side) }
  @start + (to - @start).clamped(-full_twist, full_twist)
}

fn Stroke.pose_at(self, to: Point) -> Pose {
  shift = @within_reach(to) - @start
  if @tool != :twist { return Pose { shift } }

  // The largest patterns come in the first few degrees, so a twist starts slowly.
  share = shift.x / full_twist
  Pose { turn: share * share.abs().sqrt() * pi / 2.0 }
}

// A short stroke gives the sheet a quick flick, so that even a click does something.
pub fn Stroke.finish(self, edit rig: Rig) {
  claim identical(rig.sheets, old rig.sheets) and identical(rig.bonds, old rig.bonds)

  if @strayed <= flick_reach {
    rig.steer(@hand, Pose { turn: 0.14 })
    rig.let_go(@hand, leaving: Leaving { seconds: 0.2 })
  } else {
    rig.let_go(@hand)
  }
}

// The hand waits for the rubber to catch up with it before the pin goes in.
const pinning = Leaving { seconds: 0.5, leaves_pin: true }

// Each pin costs time in every frame.
pub const most_pins = 24

// Ends a stroke by pinning what it holds. Returns false, and just lets go, if no pins are left.
pub fn Stroke.pin(self, edit rig: Rig) -> Bool {
  claim result == (pins_spoken_for(old rig) < 24)
  claim pins_spoken_for(rig) <= max(pins_spoken_for(old rig), 24)
  claim identical(rig.sheets, old rig.sheets) and identical(rig.bonds, old rig.bonds)

  if rig.pin_count() >= most_pins {
    rig.let_go(@hand)
    return false
  }

  if @strayed <= faintest_pull {
    // There's no distortion to hold up, so a small grip leaves the rest of the sheet free.
    rig.let_go(@hand)
    tack = rig.grab(@ink, @start, :tack)
    rig.let_go(tack, leaving: Leaving { ..pinning, seconds: 0.0 })
  } else {
    rig.let_go(@hand, leaving: pinning)
  }

  true
}

// Ends a stroke that was interrupted, and leaves nothing behind.
pub fn Stroke.cancel(self, edit rig: Rig) { rig.let_go(@hand) }
