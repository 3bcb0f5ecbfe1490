// The closed curves that the picture is painted with.
import math { tau }
import ../point { Point, point }

// A polygon, with enough corners to look smooth.
pub data Outline { corners: List<Point> }

pub fn circle(center: Point, radius: F64) -> Outline {
  Outline {
    corners: List.filled_by(40, i => center + point(radius, 0.0).turned(tau * F64(i) / 40.0)),
  }
}

// A smooth loop through these points. One that's listed twice makes a sharp corner.
pub fn loop_through(through: [(Int, Int)]) -> Outline {
  points = through.map(((x, y)) => point(F64(x), F64(y)))
  var corners = List<Point>()
  for i, from in points {
    before = points[(i + points.size - 1) % points.size]
    (to, after) = (points[(i + 1) % points.size], points[(i + 2) % points.size])
    if from == to { continue }
    controls = [from, from + (to - before) / 6.0, to - (after - from) / 6.0, to]
    for step in 0..4 { corners.push(bezier(controls, F64(step) / 4.0)) }
  }

  Outline { corners }
}

fn bezier(controls: [Point; 4], t: F64) -> Point {
  s = 1.0 - t
  controls[0] * (s * s * s)
    + controls[1] * (3.0 * s * s * t)
    + controls[2] * (3.0 * s * t * t)
    + controls[3] * (t * t * t)
}

// A feather or a leaf. `bend` bows its middle to one side, as a share of its length.
pub data Blade { root: Point, tip: Point, width: F64, bend: F64 = 0.0 }

// The point of the blade's spine that's this share of the way to its tip.
pub fn Blade.spine(self, share: F64) -> Point {
  along = @tip - @root
  @root + along * share + point(-along.y, along.x) * (4.0 * @bend * share * (1.0 - share))
}

pub fn Blade.outline(self) -> Outline {
  along = @tip - @root
  sideways = point(-along.y, along.x) * (@width / 2.0 / along.length())
  Outline {
    corners: List.filled_by(20, i => {
      angle = tau * F64(i) / 20.0
      @spine((1.0 - angle.cos()) / 2.0) + sideways * (angle.sin() * angle.sin().abs().sqrt())
    }),
  }
}

// How far a point is inside the outline. It's negative outside.
pub fn Outline.depth_at(self, at: Point) -> F64 {
  var nearest = F64.infinity(), is_inside = false
  var from = @corners.last() else return -F64.infinity()
  for to in @corners {
    (edge, offset) = (to - from, at - from)
    gap = offset - edge * (offset.dot(edge) / max(edge.dot(edge), 1e-9)).clamp(0.0, 1.0)
    nearest = min(nearest, gap.dot(gap))

    // A ray from the point crosses the outline an odd number of times if it starts inside.
    if (from.y > at.y) != (to.y > at.y) and (edge.cross(offset) > 0.0) == (edge.y > 0.0) {
      is_inside = not is_inside
    }

    from = to
  }

  if is_inside { nearest.sqrt() } else { -nearest.sqrt() }
}

// The top left and bottom right corners of the box that holds the outline.
pub fn Outline.bounds(self) -> (Point, Point) {
  var low = point(F64.infinity(), F64.infinity()), high = -low
  for corner in @corners {
    low = point(min(low.x, corner.x), min(low.y, corner.y))
    high = point(max(high.x, corner.x), max(high.y, corner.y))
  }

  (low, high)
}
