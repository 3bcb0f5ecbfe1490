import ./mesh
import ./point { point }

// How much of the paper a plate covers, from 0 to 1.
fn tone_of(plate: Plate) -> F64 {
  F64(plate.cover.sum(cover => Int(cover))) / 255.0 / F64(plate.cover.size)
}

// Counts the separate islands of ink, as someone with a magnifying glass would.
fn count_islands(plate: Plate, pixels: Pixels) -> Int {
  var is_inked = plate.cover.map(cover => cover >= 100), count = 0
  for start in 0..is_inked.size {
    if not is_inked[start] { continue }
    count += 1
    var waiting: List<Int> = [start]
    while waiting.pop() is some(at) {
      if is_inked.get(at) != true { continue }
      is_inked[at] = false
      for row in [at - pixels, at, at + pixels] { waiting.extend([row - 1, row, row + 1]) }
    }
  }

  count
}

fn patch_screen(degrees: F64) -> Screen {
  Screen(degrees, home => if home.distance_to(mesh.middle) < 100.0 { 0.2 } else { 0.0 })
}

const close_up = Frame { corner: point(200.0, 200.0), side: 600.0, pixels: 1200 }

test "a plate shows every dot once, however its sheet is pulled" {
  screen = patch_screen(15.0)
  shape = match each(0..4) {
    0 => Shape.flat()
    1 => mesh.whirl(2.0)
    2 => mesh.shape_of(home => point(500.0 + (home.x - 500.0) * 2.8, home.y))
    else => mesh.shape_of(home => point(1000.0 - home.x + (home.y - 500.0), home.y))
  }

  expect screen.dots.size > 600
  expect count_islands(Plate(screen, shape, close_up), close_up.pixels) == screen.dots.size
}

test "a flat plate has its screen's tone, in a picture of any size" {
  tone = each(0.1, 0.3, 0.6)
  plate = Plate(Screen(15.0, _ => tone), Shape.flat(), Frame { pixels: each(100, 700) })
  expect tone_of(plate).is_near(tone, 0.01)
}

test "a dot stretches with its rubber" {
  screen = Screen(0.0, home => if home == mesh.middle { 0.5 } else { 0.0 })
  shape = mesh.shape_of(home => point(500.0 + (home.x - 500.0) * 3.0, home.y))
  plate = Plate(screen, shape, Frame { corner: point(490.0, 490.0), side: 20.0, pixels: 200 })

  // The dot's radius is 2.79, or 27.9 pixels.
  expect plate.cover[100 * 200..101 * 200].count(cover => cover >= 128) == 168
  expect List.filled_by(200, row => plate.cover[row * 200 + 100]).count(c => c >= 128) == 56
}

test "dots that are squeezed thinner than a pixel keep their ink" {
  screen = patch_screen(15.0)
  squeezed = mesh.shape_of(home => point(500.0 + (home.x - 500.0) / 10.0, home.y))
  flat_tone = tone_of(Plate(screen, Shape.flat(), close_up))
  expect (tone_of(Plate(screen, squeezed, close_up)) / flat_tone).is_near(0.1, 0.005)
}

test "a sheet that's crushed to a point covers nothing" {
  plate = Plate(patch_screen(0.0), mesh.shape_of(_ => mesh.middle), Frame { pixels: 50 })
  expect tone_of(plate) == 0.0
}

test "a close-up is just a part of the whole plate" {
  (screen, shape) = (Screen(15.0, _ => 0.7), mesh.whirl(2.0))
  whole = Plate(screen, shape, Frame { pixels: 1000 })
  part = Plate(screen, shape, Frame { corner: point(600.0, 300.0), side: 53.0, pixels: 53 })
  for at, cover in part.cover {
    expect (Int(cover) - whole.cover[(300 + at / 53) * 1000 + 600 + at % 53]).abs() <= 1
  }
}
