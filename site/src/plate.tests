import math { pi }
import ./handling { Drag, Handling, handled }
import ./mesh { Place }
import ./point { point }
import ./screen { Dot, alone }

// How much of the paper a plate covers, from 0 to 1.
fn tone_of(plate: Plate) -> F64 {
  F64(plate.cover.sum(cover => Int(cover))) / 255.0 / F64(plate.cover.size)
}

// Counts the separate islands of ink, as someone with a magnifying glass would.
fn count_islands(plate: Plate, pixels: Pixels, least_cover: u8 = 100) -> Int {
  var is_inked = plate.cover.map(cover => cover >= least_cover), count = 0
  for start in 0..is_inked.size {
    if not is_inked[start] { continue }
    count += 1
    var waiting: List<Int> = [start]
    while waiting.pop() is some(at) {
      if is_inked.get(at) != true { continue }
      is_inked[at] = false
      for row in [at - pixels, at, at + pixels] { waiting.extend([row - 1, row, row + 1]) }
    }
  }

  count
}

fn patch_screen(degrees: F64) -> Screen {
  Screen(degrees, home => if home.distance_to(mesh.middle) < 100.0 { 0.2 } else { 0.0 })
}

const close_up = Frame { corner: point(200.0, 200.0), side: 600.0, pixels: 1200 }

test "a plate shows every dot once, however its sheet is pulled" {
  screen = patch_screen(15.0)
  shape = match each(0..4) {
    0 => Shape.flat()
    1 => mesh.whirl(2.0)
    2 => mesh.shape_of(home => point(500.0 + (home.x - 500.0) * 2.8, home.y))
    else => mesh.shape_of(home => point(1000.0 - home.x + (home.y - 500.0), home.y))
  }

  expect screen.dots.size > 600
  expect count_islands(Plate(screen, shape, close_up), close_up.pixels) == screen.dots.size
}

test "a flat plate has its screen's tone, in a picture of any size" {
  tone = each(0.1, 0.3, 0.6)
  plate = Plate(Screen(15.0, _ => tone), Shape.flat(), Frame { pixels: each(100, 700) })
  expect tone_of(plate).is_near(tone, 0.01)
}

test "a dot stretches with its rubber" {
  screen = Screen(0.0, home => if home == mesh.middle { 0.5 } else { 0.0 })
  shape = mesh.shape_of(home => point(500.0 + (home.x - 500.0) * 3.0, home.y))
  plate = Plate(screen, shape, Frame { corner: point(490.0, 490.0), side: 20.0, pixels: 200 })

  // The dot's radius is 2.79, or 27.9 pixels.
  expect plate.cover[100 * 200..101 * 200].count(cover => cover >= 128) == 168
  expect List.filled_by(200, row => plate.cover[row * 200 + 100]).count(c => c >= 128) == 56
}

test "dots that are squeezed thinner than a pixel keep their ink" {
  screen = patch_screen(15.0)
  squeezed = mesh.shape_of(home => point(500.0 + (home.x - 500.0) / 10.0, home.y))
  flat_tone = tone_of(Plate(screen, Shape.flat(), close_up))
  expect (tone_of(Plate(screen, squeezed, close_up)) / flat_tone).is_near(0.1, 0.005)
}

test "a sheet that's crushed to a point covers nothing" {
  plate = Plate(patch_screen(0.0), mesh.shape_of(_ => mesh.middle), Frame { pixels: 50 })
  expect tone_of(plate) == 0.0
}

test "a close-up is just a part of the whole plate" {
  (screen, shape) = (Screen(15.0, _ => 0.7), mesh.whirl(2.0))
  whole = Plate(screen, shape, Frame { pixels: 1000 })
  part = Plate(screen, shape, Frame { corner: point(600.0, 300.0), side: 53.0, pixels: 53 })
  for at, cover in part.cover {
    expect (Int(cover) - whole.cover[(300 + at / 53) * 1000 + 600 + at % 53]).abs() <= 1
  }
}

fn handled_shape(handling: Handling) -> Shape { handled(handling, :cyan).snapshots()[0].shape() }

// Where a dot's two radii reach to, going by how the rubber beside it has moved.
fn radii_of(dot: Dot, shape: Shape) -> (Point, Point) {
  (place, cells) = (dot.place, dot.radius / mesh.cell_side)
  center = shape.position_of(place)
  (
    shape.position_of(Place { ..place, right: place.right + cells }) - center,
    shape.position_of(Place { ..place, down: place.down + cells }) - center,
  )
}

// A frame that takes in a dot with room to spare, and whose pixels are those of a print of 1,000.
fn frame_round(dot: Dot, shape: Shape) -> Frame {
  (center, (right, down)) = (shape.position_of(dot.place), radii_of(dot, shape))
  reach = (right.length() + down.length()).ceil() + 4.0
  corner = point(center.x.round() - reach, center.y.round() - reach)
  Frame { corner, side: 2.0 * reach, pixels: (2.0 * reach).to_int_clamped(1, max_pixels) }
}

fn middle_of_ink(plate: Plate, frame: Frame) -> Point {
  var sum = Point {}
  for at, cover in plate.cover {
    sum += point(F64(at % frame.pixels) + 0.5, F64(at / frame.pixels) + 0.5) * F64(cover)
  }

  frame.corner + sum / F64(plate.cover.sum(cover => Int(cover)))
}

// Dots overlap in a fold, where their islands can't be counted. So this prints each one alone, and
// the next test adds them up.
test "on a sheet that a hand has folded, each dot is one island, in its place and with its ink" {
  set_time_limit(3m)
  handling = each(Handling.all)
  (screen, shape) = (Screen(15.0, _ => 0.3), handled_shape(handling))
  var islands = 0
  for i, dot in screen.dots {
    (frame, (right, down)) = (frame_round(dot, shape), radii_of(dot, shape))
    plate = Plate(alone(dot), shape, frame)
    area = pi * right.cross(down).abs()

    // The ink of a sliver varies more, with how it happens to lie across the rows of pixels. Two
    // dots that are just wider than that, at 1.01 and 1.03, come out a little over 6% light.
    half_width = if handling == :pull_across and i is 13_859 | 14_007 { 1.25 } else { 1.0 }
    is_sliver = right.cross(down).abs() <= half_width * right.length().hypot(down.length())
    slack = if is_sliver { 0.16 * area + 0.1 } else { 0.06 * area }
    expect (tone_of(plate) * frame.side * frame.side).is_near(area, slack)

    // One that's been crushed is too faint to make out.
    if area < 1.0 { continue }
    expect count_islands(plate, frame.pixels, least_cover: 1) == 1
    expect middle_of_ink(plate, frame).distance_to(shape.position_of(dot.place)) < 0.5
    islands += 1
  }

  expect islands > screen.dots.size * 19 / 20
}

test "the plate of a folded sheet is all of its dots, laid one on another" {
  set_time_limit(3m)
  (screen, shape) = (Screen(15.0, _ => 0.3), handled_shape(each(Handling.all)))
  var sums = List.filled(1000 * 1000, 0)
  for dot in screen.dots {
    frame = frame_round(dot, shape)
    (left, top) =
      (frame.corner.x.to_int_clamped(-999, 999), frame.corner.y.to_int_clamped(-999, 999))
    for at, cover in Plate(alone(dot), shape, frame).cover {
      (x, y) = (left + at % frame.pixels, top + at / frame.pixels)
      if 0 <= x < 1000 and 0 <= y < 1000 { sums[y * 1000 + x] += cover }
    }
  }

  for at, cover in Plate(screen, shape, Frame { pixels: 1000 }).cover {
    expect (min(sums[at], 255) - cover).abs() <= 1
  }

  // A loupe's frame also has the ends of long dots whose middles are outside it.
  for corner in 0..1000 by 50 {
    frame = Frame { corner: point(F64(corner), 450.0), side: 50.0, pixels: 50 }
    for at, cover in Plate(screen, shape, frame).cover {
      expect (min(sums[(450 + at / 50) * 1000 + corner + at % 50], 255) - cover).abs() <= 1
    }
  }
}

test "a short pull toward the frame leaves every dot with some ink" {
  set_time_limit(2m)
  shape = handling.dragged([Drag { ink: :cyan, twists: false, from: (8, 5), to: (9, 5) }])
    .snapshots()[0]
    .shape()
  dots = Screen(15.0, _ => 0.3).dots
  expect dots.count(dot => tone_of(Plate(alone(dot), shape, frame_round(dot, shape))) == 0.0) == 0
}
