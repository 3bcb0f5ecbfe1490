// Lemmas for the proof that a bond's two ends meet. Each is plain algebra, with room for rounding.
import ./point { Point }

// What one of the four nodes round a place adds to that place's move, and to its give.
pub data Part { move: Point, give: F64 }

pub spec fn Part.follows(self, push: Point) -> Bool {
  0.0 <= @give <= 1.0 and @move.is_within(1001.0) and (@move - push * @give).is_within(1e-10)
}

pub proof fn parts_add_up(move: Point, push: Point, a: Part, b: Part, c: Part, d: Part) {
  require move.is_within(5000.0), push.is_within(40.5)
  require (move - (a.move + b.move + c.move + d.move)).is_within(1e-9)
  require a.follows(push), b.follows(push), c.follows(push), d.follows(push)
  claim (move - push * (a.give + b.give + c.give + d.give)).is_within(1e-8)
}

// Rubber gives least in the middle of a cell, where each node has a quarter share.
pub proof fn least_give(right: F64, down: F64) {
  require 0.0 <= right <= 1.0, 0.0 <= down <= 1.0

  spec (left, up) = (1.0 - right, 1.0 - down)
  spec (a, b, c, d) = (left * up, right * up, left * down, right * down)
  claim a * a + b * b + c * c + d * d >= 0.25 - 1e-12

  // The shares add up to 1, and a square is never negative.
  spec (p, q, r, s) = (a - 0.25, b - 0.25, c - 0.25, d - 0.25)
  prove p * p >= 0.0 and q * q >= 0.0 and r * r >= 0.0 and s * s >= 0.0
}

pub proof fn push_fills_the_gap(gap: Point, upper_give: F64, lower_give: F64) {
  require gap.is_within(10.0), 0.0 <= upper_give <= 4.0, 0.0 <= lower_give <= 4.0
  require upper_give >= 0.25 - 1e-12 or lower_give >= 0.25 - 1e-12

  spec push = gap / max(upper_give + lower_give, 0.25)
  claim push.is_within(40.5) and (gap - push * (upper_give + lower_give)).is_within(1e-8)
}

// Each end is given as where it was and where it is.
pub proof fn ends_meet(
  upper: (Point, Point),
  lower: (Point, Point),
  push: Point,
  upper_give: F64,
  lower_give: F64,
) {
  require push.is_within(40.5), 0.0 <= upper_give <= 4.0, 0.0 <= lower_give <= 4.0
  require upper.0.is_within(5000.0), upper.1.is_within(5000.0)
  require lower.0.is_within(5000.0), lower.1.is_within(5000.0)
  require (lower.0 - upper.0 - push * (upper_give + lower_give)).is_within(1e-8)
  require (upper.1 - upper.0 - push * upper_give).is_within(1e-8)
  require (lower.1 - lower.0 - -push * lower_give).is_within(1e-8)
  claim (lower.1 - upper.1).is_within(1e-6)
}
