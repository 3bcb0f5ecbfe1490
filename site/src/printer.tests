import ./art/painting
import ./mesh { Shape }
import ./point { point }

fn gray() -> Painting { Painting(:plain(painting.cmyk(40, 40, 40, 40))) }
fn even_printer() -> Printer { Printer { picture: gray() } }

fn flat_job(inks: [Ink]) -> Job {
  Job { sheets: Ink.all.map(_ => Snapshot(Shape.flat())), inks, ruling: :printers, frame: close_up }
}

const close_up = Frame { corner: mesh.middle, side: 60.0, pixels: 60 }

fn color_at(pixels: [u8], at: Int) -> Color {
  Color { red: pixels[at * 4], green: pixels[at * 4 + 1], blue: pixels[at * 4 + 2] }
}

test "all 24 stacking orders print the same pixels" {
  set_time_limit(120s)
  var printer = even_printer()
  job = Job {
    ..flat_job(Ink.all),
    sheets: [0.5, -1.0, 0.0, 2.0].map(turn => Snapshot(mesh.whirl(turn))),
  }

  expected = print(edit printer, job)
  for number in 0..24 {
    var left: List<Ink> = Ink.all
    inks = [left.remove(number / 6), left.remove(number / 2 % 3), left.remove(number % 2), left[0]]
    expect print(edit printer, Job { ..job, inks }) == expected
  }
}

test "each pixel is the overprint of what the plates have there" {
  var printer = even_printer()
  inks: List<Ink> = [:black, :cyan, :yellow]
  pixels = print(edit printer, flat_job(inks))
  screens = separation.screens_of(gray(), :printers)
  plates = inks.map(ink => Plate(screens[Int(ink)], Shape.flat(), close_up))
  for at in 0..60 * 60 {
    films = List.filled_by(3, i => Film { ink: inks[i], cover: Int(plates[i].cover[at]) / 16 })
    expect color_at(pixels, at) == ink.overprint(films) and pixels[at * 4 + 3] == 255
  }
}

test "an empty table is bare paper" {
  var printer = even_printer()
  pixels = print(edit printer, flat_job([]))
  for at in 0..60 * 60 { expect color_at(pixels, at) == ink.paper }
}

test "what a printer remembers never shows in its next print" {
  var used = even_printer(), fresh = even_printer()
  _ = print(edit used, flat_job([:cyan, :black]))
  var job = flat_job([:cyan, :black])
  match each(0..5) {
    0 => job.sheets[0] = Snapshot(mesh.whirl(0.3))
    1 => job.frame.pixels = 61
    2 => job.frame.corner.x += 1.0
    3 => job.ruling = :fanned
    else => job.inks = [:yellow, :cyan]
  }

  expect print(edit used, job) == print(edit fresh, job)
}

// How much the green light differs from one square of 20 units to another, out of 255.
fn blotchiness(ruling: Ruling, turn: F64) -> Int {
  var printer = even_printer()
  frame = Frame { corner: point(400.0, 400.0), side: 200.0, pixels: 200 }
  var job = Job { ..flat_job(Ink.all), ruling, frame }
  job.sheets[3] = Snapshot(mesh.shape_of(home => {
    (mesh.middle + (home - mesh.middle).turned(turn.to_radians())).clamped(0.0, mesh.side)
  }))

  pixels = print(edit printer, job)
  var greens = List.filled(100, 0)
  for at in 0..200 * 200 {
    greens[at / 4000 * 10 + at % 200 / 20] += color_at(pixels, at).green
  }

  greens.sort()
  (greens[99] - greens[0]) / 400
}

test "a small twist makes giant patterns on screens that are a hair apart" {
  expect blotchiness(:hairline, 3.0) > 2 * blotchiness(:hairline, 0.0)
  expect blotchiness(:hairline, 3.0) > 2 * blotchiness(:printers, 3.0)
}

test "at a printer's angles, they come when black is twisted nearly onto magenta" {
  expect blotchiness(:printers, 27.0) > 2 * blotchiness(:printers, 0.0)
}

// With so few choices, jobs that follow each other often differ in just one thing.
type Turn = Int where 0 <= it <= 1

data Request { turns: [Turn; 4], inks: List<Ink>, is_fanned: Bool, is_wide: Bool, surface: Surface }

// This remembers nothing, and works out each pixel's color by itself.
fn plain_print(screens: [Screen], job: Job) -> List<u8> {
  plates = job.inks.map(ink => Plate(screens[Int(ink)], job.sheets[Int(ink)].shape(), job.frame))
  var pixels = List<u8>()
  for at in 0..job.frame.pixels * job.frame.pixels {
    color = ink.overprint(List.filled_by(plates.size, i => {
      Film { ink: job.inks[i], cover: Int(plates[i].cover[at]) / 16 }
    }))

    pixels.extend([color.red, color.green, color.blue, 255])
  }

  pixels
}

test "a printer agrees with a plain one, whatever it has printed before" (requests: [Request; 4]) {
  set_time_limit(3m)
  var printer = even_printer()
  for request in requests {
    job = Job {
      sheets: request.turns.map(turn => Snapshot(mesh.whirl(F64(turn) / 4.0))),
      inks: Set.of(request.inks).map(ink => ink),
      ruling: if request.is_fanned { :fanned } else { :hairline },
      frame: Frame {
        corner: mesh.middle,
        side: if request.is_wide { 40.0 } else { 20.0 },
        pixels: 20,
      },
      surface: request.surface,
    }

    expect print(edit printer, job) == plain_print(separation.screens_of(gray(), job.ruling), job)
  }
}
