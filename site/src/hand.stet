// A hand that has hold of one sheet, whether it's a person's or one that plays by itself.
import math { pi }
import ./grip { Grip, Pose }
import ./ink { Ink }
import ./mesh { Place, Shape }
import ./point { Point }
import ./sheet { Pin }

// A twist is broad and firm, so that a wide disc of the screen turns as one.
pub table Hold | reach: F64 | firmness: F64 {
  pull         | 330.0      | 1500.0
  twist        | 440.0      | 20_000.0
  tack         | 130.0      | 3000.0
}

// A hand that has been told to leave does so after this many seconds.
pub data Leaving { seconds: F64, leaves_pin: Bool = false }

// This is the pace of a person's hand. A trick's are slower.
pub const usual_pace = 22.0

// `place` is the rubber that the hand took hold of. The grip eases toward `goal`, at the rate
// `pace`, because a pointer moves in jumps, and those would rip pressed sheets apart.
pub data Hand {
  ink: Ink,
  place: Place,
  grip: Grip,
  goal: Pose = Pose {},
  pace: F64 = usual_pace,
  leaving: Leaving? = none,
}

pub fn Hand.new(ink: Ink, shape: Shape, at: Point, hold: Hold) -> Hand {
  Hand { ink, place: shape.place_under(at), grip: Grip(shape, at, hold.reach, hold.firmness) }
}

pub fn Hand.move(edit self, seconds: F64) {
  @grip.pose += (@goal - @grip.pose) * (@pace * seconds)
  if edit @leaving is some(leaving) { leaving.seconds -= seconds }
}

// Its pace is all that tells a trick's hand from a person's.
pub fn Hand.belongs_to_a_trick(self) -> Bool { @pace < usual_pace }

pub fn Hand.has_left(self) -> Bool { @leaving is some(leaving) and leaving.seconds <= 0.0 }

// Whether a pin is on its way from this hand.
pub fn Hand.leaves_pin(self) -> Bool {
  claim result == (@leaving is some(leaving) and leaving.leaves_pin)

  @leaving?.leaves_pin == true
}

// The pin that it would leave now.
pub fn Hand.pin(self, id: Int) -> Pin { Pin { id, place: @place, grip: @grip } }

// Whether a hand could have this grip. A pull stops at the frame, and a twist at a quarter turn.
pub fn could_have(grip: Grip) -> Bool {
  Hold.all.any(hold => grip.reach == hold.reach and grip.has_firmness(hold.firmness))
    and is_by_the_print(grip.center)
    and is_by_the_print(grip.center + grip.pose.shift)
    and grip.pose.turn.abs() <= pi / 2.0 + 1e-9
}

// A browser gives the print a touch that just misses it.
const near_miss = 100.0

pub fn is_by_the_print(at: Point) -> Bool { at == at.clamped(-near_miss, mesh.side + near_miss) }
