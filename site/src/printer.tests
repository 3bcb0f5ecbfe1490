import ./mesh { Shape }

fn even_printer() -> Printer { printer_for(Ink.all.map(ink => Screen(ink.angle, _ => 0.4))) }

fn flat_job(inks: [Ink]) -> Job {
  Job { sheets: Ink.all.map(_ => Snapshot(Shape.flat())), inks, frame: close_up }
}

const close_up = Frame { corner: mesh.middle, side: 60.0, pixels: 60 }

fn color_at(pixels: [u8], at: Int) -> Color {
  Color { red: pixels[at * 4], green: pixels[at * 4 + 1], blue: pixels[at * 4 + 2] }
}

test "all 24 stacking orders print the same pixels" {
  set_time_limit(120s)
  var printer = even_printer()
  job = Job {
    ..flat_job(Ink.all),
    sheets: [0.5, -1.0, 0.0, 2.0].map(turn => Snapshot(mesh.whirl(turn))),
  }

  expected = print(edit printer, job)
  for number in 0..24 {
    var left: List<Ink> = Ink.all
    inks = [left.remove(number / 6), left.remove(number / 2 % 3), left.remove(number % 2), left[0]]
    expect print(edit printer, Job { ..job, inks }) == expected
  }
}

test "each pixel is the overprint of what the plates have there" {
  var printer = even_printer()
  inks: List<Ink> = [:black, :cyan, :yellow]
  pixels = print(edit printer, flat_job(inks))
  plates = inks.map(ink => Plate(Screen(ink.angle, _ => 0.4), Shape.flat(), close_up))
  for at in 0..60 * 60 {
    films = List.filled_by(3, i => Film { ink: inks[i], cover: Int(plates[i].cover[at]) / 16 })
    expect color_at(pixels, at) == ink.overprint(films) and pixels[at * 4 + 3] == 255
  }
}

test "an empty table is bare paper" {
  var printer = even_printer()
  pixels = print(edit printer, flat_job([]))
  for at in 0..60 * 60 { expect color_at(pixels, at) == ink.paper }
}

test "what a printer remembers never shows in its next print" {
  var used = even_printer(), fresh = even_printer()
  _ = print(edit used, flat_job([:cyan, :black]))
  var job = flat_job([:cyan, :black])
  match each(0..4) {
    0 => job.sheets[0] = Snapshot(mesh.whirl(0.3))
    1 => job.frame.pixels = 61
    2 => job.frame.corner.x += 1.0
    else => job.inks = [:yellow, :cyan]
  }

  expect print(edit used, job) == print(edit fresh, job)
}
