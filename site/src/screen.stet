// A halftone screen, which is one ink's grid of dots, and where those dots lie on a stretched
// sheet.
import math { pi }
import ./mesh { Place, Shape, Stretch }
import ./point { Point, point }

// The distance from each dot to the next.
pub const pitch = 7.0

pub data Dot { place: Place, radius: F64 }

// A screen can't be changed once it's made, and a sheet's shape is kept apart from it.
pub type Screen { pub readonly dots: List<Dot> }
  claim every dot in @dots { 0.0 < dot.radius <= pitch }

// Rules a screen at an angle. `tone` says how much of the paper to cover at each point, from 0
// to 1. There's a dot in the middle of the print, unless `nudge` shifts them all by a share of the
// pitch.
pub fn Screen.new(degrees: F64, tone: fn(Point) -> F64, nudge: Point = Point {}) -> Screen {
  reach = (mesh.side / pitch).to_int_clamped(0, 1000)
  along = point(pitch, 0.0).turned(degrees.to_radians())
  across = point(-along.y, along.x)
  var dots = List<Dot>()
  for row in -reach..=reach {
    for column in -reach..=reach {
      home = mesh.middle + along * (F64(column) + nudge.x) + across * (F64(row) + nudge.y)
      if home != home.clamped(0.0, mesh.side) { continue }
      radius = radius_for(tone(home))
      if radius > 0.0 { dots.push(Dot { place: mesh.place_at(home), radius }) }
    }
  }

  Screen { dots }
}

// A press can't hold a dot that covers less of the paper than this.
const faintest_tone = 0.02

// Dots touch when they cover this much, and have to grow faster after that, to fill the corners.
const touching_tone = pi / 4.0

fn radius_for(tone: F64) -> F64 {
  claim not (result > pitch)

  if tone < faintest_tone { return 0.0 }
  if tone <= touching_tone { return pitch * (tone / pi).sqrt() }
  left_to_fill = max(0.0, 1.0 - tone) / (1.0 - touching_tone)
  pitch * (0.72 - 0.22 * left_to_fill.sqrt())
}

// A dot as it lies on a stretched sheet, where it's an ellipse.
pub data Spot { dot: Dot, center: Point, stretch: Stretch }

pub fn Screen.spots_on(self, shape: Shape) -> List<Spot> {
  // Whatever the shape, there's one spot for each dot, and it's on that dot's own bit of rubber.
  claim result.size == @dots.size
  claim every i in 0..@dots.size { identical(result[i].dot, @dots[i]) }
  claim every i in 0..@dots.size {
    identical(result[i].center, shape.position_of(@dots[i].place))
      and identical(result[i].stretch, shape.stretch_at(@dots[i].place))
  }

  @dots.map(dot => Spot {
    dot,
    center: shape.position_of(dot.place),
    stretch: shape.stretch_at(dot.place),
  })
}
