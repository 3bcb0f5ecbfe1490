// Just enough of PNG to read back a poster that the browser has saved.
import gzip

// This has four bytes for each pixel, a row at a time.
pub data Picture { width: Int, height: Int, bytes: List<u8> }

pub fn decode(file: [u8]) -> Picture {
  (width, height) = (number_at(file, 16), number_at(file, 20))

  // That's eight bits each of red, green, blue and opacity, with no interlacing.
  expect file[1..4] == "PNG".bytes and file[24..29] == [8, 6, 0, 0, 0]
  var packed = List<u8>(), at = 8
  while at < file.size {
    size = number_at(file, at)
    if file[at + 4..at + 8] == "IDAT".bytes { packed.extend(file[at + 8..at + 8 + size]) }
    at += size + 12
  }

  stride = 4 * width
  rows = gzip.decompress(packed, max_output: (stride + 1) * height, format: :zlib)
  var bytes = List.filled(stride * height, u8(0))
  for y in 0..height {
    filter = rows[y * (stride + 1)]
    for x in 0..stride {
      to = y * stride + x
      left = if x >= 4 { Int(bytes[to - 4]) } else { 0 }
      above = if y > 0 { Int(bytes[to - stride]) } else { 0 }
      corner = if x >= 4 and y > 0 { Int(bytes[to - stride - 4]) } else { 0 }
      bytes[to] = u8.wrap(rows[to + y + 1] + guess(filter, left, above, corner))
    }
  }

  Picture { width, height, bytes }
}

fn number_at(file: [u8], at: Int) -> Int { file.be32(at) else panic("the file is cut short") }

// A row is stored as its differences from one of five guesses.
fn guess(filter: u8, left: Int, above: Int, corner: Int) -> Int {
  match filter {
    0 => 0
    1 => left
    2 => above
    3 => (left + above) / 2
    else => {
      (to_left, to_above) = ((above - corner).abs(), (left - corner).abs())
      to_corner = (left + above - 2 * corner).abs()
      if to_left <= min(to_above, to_corner) {
        left
      } else if to_above <= to_corner {
        above
      } else {
        corner
      }
    }
  }
}
