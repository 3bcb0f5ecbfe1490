// A position, a step or a speed on the print, with y pointing down.
pub data Point { x: F64 = 0.0, y: F64 = 0.0 }
pub Point is vector

pub fn point(x: F64, y: F64) -> Point { Point { x, y } }

pub fn Point.dot(self, other: Point) -> F64 { @x * other.x + @y * other.y }
pub fn Point.cross(self, other: Point) -> F64 { @x * other.y - @y * other.x }

pub fn Point.length(self) -> F64 {
  claim if @x.abs() <= 2000.0 and @y.abs() <= 2000.0 {
    result >= 0.0 and (result * result - @x * @x - @y * @y).abs() <= 1e-7
  }

  @dot(self).sqrt()
}

pub fn Point.distance_to(self, other: Point) -> F64 { (other - self).length() }

// Whether neither coordinate is further than this from zero.
pub spec fn Point.is_within(self, limit: F64) -> Bool { @x.abs() <= limit and @y.abs() <= limit }

// A positive angle turns clockwise.
pub fn Point.turned(self, radians: F64) -> Point {
  (sine, cosine) = (radians.sin(), radians.cos())
  point(@x * cosine - @y * sine, @x * sine + @y * cosine)
}

pub fn Point.clamped(self, low: F64, high: F64) -> Point {
  point(@x.clamp(low, high), @y.clamp(low, high))
}
