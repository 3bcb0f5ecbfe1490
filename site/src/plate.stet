// A plate is a picture of one sheet, which says how much of each pixel its dots cover.
import ./mesh { Shape }
import ./point { Point }
import ./screen { Screen, Spot }

// No picture has more pixels than this along a side.
pub const max_pixels = 4096
pub type Pixels = Int where 1 <= it <= max_pixels

// A square part of the print, and the number of pixels across a picture of it.
pub data Frame { corner: Point = Point {}, side: F64 = mesh.side, pixels: Pixels }

// The cover runs from 0 to 255, a row at a time.
pub data Plate { cover: List<u8> }

pub fn Plate.new(screen: Screen, shape: Shape, frame: Frame) -> Plate {
  var cover = List.filled(frame.pixels * frame.pixels, u8(0))
  for spot in screen.spots_on(shape) { stamp(edit cover, frame.pixels, blot_of(spot, frame)) }
  Plate { cover }
}

// A spot, measured in pixels. An offset (x, y) from its center is on its rim when
// `xx·x² + xy·x·y + yy·y²` is 1, and the ink fades across the rim at the rate `sharpness`.
data Blot {
  center: Point,
  half_size: Point,
  xx: F64,
  xy: F64,
  yy: F64,
  sharpness: F64,
  strength: F64,
}

// A dot that's thinner than this could fall between the pixels and vanish. So it's drawn at this
// radius, and paler, with the same amount of ink.
const least_radius = 0.75

// How many pixels wide a dot's soft edge is. With less, the dots make a moiré with the pixels.
const edge_width = 1.25

fn blot_of(spot: Spot, frame: Frame) -> Blot {
  scale = F64(frame.pixels) / frame.side
  right = spot.stretch.right * (spot.dot.radius * scale)
  down = spot.stretch.down * (spot.dot.radius * scale)

  // The ellipse's squared radii are the eigenvalues of the matrix [[wide, skew], [skew, tall]].
  var wide = right.x * right.x + down.x * down.x
  var tall = right.y * right.y + down.y * down.y
  skew = right.x * right.y + down.x * down.y
  shortest = (wide + tall) / 2.0 - ((wide - tall) * (wide - tall) / 4.0 + skew * skew).sqrt()
  padding = max(0.0, least_radius * least_radius - shortest)
  wide += padding
  tall += padding

  determinant = wide * tall - skew * skew
  sharpness = max(0.5, (shortest + padding).sqrt() / (2.0 * edge_width))
  outer_rim = 1.0 + 0.5 / sharpness
  Blot {
    center: (spot.center - frame.corner) * scale,
    half_size: Point { x: (wide * outer_rim).sqrt(), y: (tall * outer_rim).sqrt() },
    xx: tall / determinant,
    xy: -2.0 * skew / determinant,
    yy: wide / determinant,
    sharpness,
    strength: 255.0 * right.cross(down).abs() / determinant.sqrt(),
  }
}

// The pixels whose middles are within `reach` of `center`, as the first and one past the last.
fn span(center: F64, reach: F64, pixels: Pixels) -> (Int, Int) {
  (
    (center - reach + 0.5).to_int_clamped(0, pixels),
    (center + reach + 0.5).to_int_clamped(0, pixels),
  )
}

fn stamp(edit cover: [u8], pixels: Pixels, blot: Blot) {
  (left, right) = span(blot.center.x, blot.half_size.x, pixels)
  (top, bottom) = span(blot.center.y, blot.half_size.y, pixels)
  for row in top..bottom {
    y = F64(row) + 0.5 - blot.center.y
    var x = F64(left) + 0.5 - blot.center.x
    for edit pixel in cover[row * pixels + left..row * pixels + right] {
      rim = (blot.xx * x + blot.xy * y) * x + blot.yy * y * y
      ink = ((1.0 - rim) * blot.sharpness + 0.5).clamp(0.0, 1.0) * blot.strength
      pixel = u8(min(255, Int(pixel) + (ink + 0.5).to_int_clamped(0, 255)))
      x += 1.0
    }
  }
}
