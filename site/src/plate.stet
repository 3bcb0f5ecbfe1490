// A plate is a picture of one sheet, which says how much of each pixel its dots cover.
import ./mesh { Shape }
import ./point { Point }
import ./screen { Screen, Spot }

// No picture has more pixels than this along a side.
pub const max_pixels = 4096
pub type Pixels = Int where 1 <= it <= max_pixels

// A square part of the print, and the number of pixels across a picture of it.
pub data Frame { corner: Point = Point {}, side: F64 = mesh.side, pixels: Pixels }

// The cover runs from 0 to 255, a row at a time.
pub data Plate { cover: List<u8> }

pub fn Plate.new(screen: Screen, shape: Shape, frame: Frame) -> Plate {
  // Every spot that's in the frame is stamped, however it's stretched, and only spots are.
  spec spots = screen.spots_on(shape)
  claim every spot in spots {
    if frame.surrounds(spot.center) and spot.stretch.is_finite() {
      any stamp(_, _, blot) returned _ { identical(blot, blot_of(spot, frame)) }
    }
  }

  claim before stamp(_, _, blot) {
    any spot in spots { identical(blot, blot_of(spot, frame)) }
  }

  claim stamp.calls.size <= screen.dots.size

  var cover = List.filled(frame.pixels * frame.pixels + lanes, u8(0))
  for spot in screen.spots_on(shape) {
    if frame.may_show(spot) { stamp(edit cover, frame.pixels, blot_of(spot, frame)) }
  }

  cover.truncate(frame.pixels * frame.pixels)
  Plate { cover }
}

// Whether a frame is no larger than the print, and has a point in it or on its edge.
spec fn Frame.surrounds(self, at: Point) -> Bool {
  @corner.is_within(mesh.side)
    and 1.0 <= @side <= mesh.side
    and @corner.x <= at.x <= @corner.x + @side
    and @corner.y <= at.y <= @corner.y + @side
}

// This is a quick and generous test, which saves a close-up from working out every dot.
fn Frame.may_show(self, spot: Spot) -> Bool {
  claim if @surrounds(spot.center)
      and spot.stretch.is_finite()
      and 0.0 < spot.dot.radius <= screen.pitch {
    result
  }

  (right, down) = (spot.stretch.right, spot.stretch.down)
  stretch = right.x.abs() + right.y.abs() + down.x.abs() + down.y.abs()
  reach = 2.0 * spot.dot.radius * stretch + @side * (0.5 + 2.0 / F64(@pixels))
  offset = spot.center - @corner - Point { x: @side, y: @side } / 2.0
  offset.x.abs() <= reach and offset.y.abs() <= reach
}

// A spot, measured in pixels. An offset (x, y) from its center is on its rim when
// `xx·x² + xy·x·y + yy·y²` is 1, and the ink fades across the rim at the rate `sharpness`.
data Blot {
  center: Point,
  half_size: Point,
  xx: F64,
  xy: F64,
  yy: F64,
  sharpness: F64,
  strength: F64,
}

// A dot that's thinner than this could fall between the pixels and vanish. So it's drawn at this
// radius, and paler, with the same amount of ink.
const least_radius = 0.75

// How many pixels wide a dot's soft edge is. With less, the dots make a moiré with the pixels.
const edge_width = 1.25

fn blot_of(spot: Spot, frame: Frame) -> Blot {
  scale = F64(frame.pixels) / frame.side
  right = spot.stretch.right * (spot.dot.radius * scale)
  down = spot.stretch.down * (spot.dot.radius * scale)

  // The ellipse's squared radii are the eigenvalues of the matrix [[wide, skew], [skew, tall]].
  var wide = right.x * right.x + down.x * down.x
  var tall = right.y * right.y + down.y * down.y
  skew = right.x * right.y + down.x * down.y
  shortest = (wide + tall) / 2.0 - ((wide - tall) * (wide - tall) / 4.0 + skew * skew).sqrt()
  padding = max(0.0, least_radius * least_radius - shortest)
  wide += padding
  tall += padding

  determinant = wide * tall - skew * skew
  sharpness = max(0.5, (shortest + padding).sqrt() / (2.0 * edge_width))
  outer_rim = 1.0 + 0.5 / sharpness
  Blot {
    center: (spot.center - frame.corner) * scale,
    half_size: Point { x: (wide * outer_rim).sqrt(), y: (tall * outer_rim).sqrt() },
    xx: tall / determinant,
    xy: -2.0 * skew / determinant,
    yy: wide / determinant,
    sharpness,
    strength: 255.0 * right.cross(down).abs() / determinant.sqrt(),
  }
}

// The pixels whose middles are within `reach` of `center`, as the first and one past the last.
fn span(center: F64, reach: F64, pixels: Pixels) -> (Int, Int) {
  (
    (center - reach + 0.5).to_int_clamped(0, pixels),
    (center + reach + 0.5).to_int_clamped(0, pixels),
  )
}

// A row of a blot is inked this many pixels at a time, as one vector.
const lanes = 8
const lane_offsets: [F32; lanes] = [0.0, 1.0, 2.0, 3.0, 4.0, 5.0, 6.0, 7.0]

// `cover` has to have `lanes` spare bytes at its end.
simd fn stamp(edit cover: [u8], pixels: Pixels, blot: Blot) {
  (left, right) = span(blot.center.x, blot.half_size.x, pixels)
  (top, bottom) = span(blot.center.y, blot.half_size.y, pixels)
  (xx, xy, yy) = (F32(blot.xx), F32(blot.xy), F32(blot.yy))
  (sharpness, strength) = (F32(blot.sharpness), F32(blot.strength))
  for column in left..right by lanes {
    // The lanes that are past the blot's span get no ink, since they may be on the next row.
    var xs = [F32(0); lanes], strengths = [F32(0); lanes]
    (first_x, width) = (F32(F64(column) + 0.5 - blot.center.x), F32(right - column))
    for k in 0..lanes {
      xs[k] = first_x + lane_offsets[k]
      strengths[k] = if lane_offsets[k] < width { strength } else { 0.0 }
    }

    for row in top..bottom {
      y = F32(F64(row) + 0.5 - blot.center.y)
      var inks = [F32(0); lanes]
      for k in 0..lanes {
        rim = (xx * xs[k] + xy * y) * xs[k] + yy * y * y
        share = (1.0 - rim) * sharpness + 0.5
        inks[k] = (if share < 0.0 { 0.0 } else if share > 1.0 { 1.0 } else { share }) * strengths[k]
      }

      at = row * pixels + column
      add_ink(edit cover[at..at + lanes], inks)
    }
  }
}

inline fn add_ink(edit cover: [u8], inks: [F32; lanes]) {
  require cover.size == lanes

  // Adding 2²³ to a small F32 leaves it rounded in the low bits, and a vector can do that at once.
  var amounts = [u8(0); lanes]
  for k in 0..lanes { amounts[k] = u8.wrap((inks[k] + 8_388_608.0).bits()) }
  for k in 0..lanes { cover[k] = cover[k].saturating_add(amounts[k]) }
}
