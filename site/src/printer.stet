// Turns the four sheets into pixels. This is the page's heavy work, so it runs as Wasm.
import ./art/painting { Painting }
import ./art/parrot
import ./ink { Color, Film, Ink }
import ./plate { Frame, Plate }
import ./ruling { Ruling }
import ./screen { Screen }
import ./separation
import ./snapshot { Snapshot }

// The places on the page that are printed to.
pub type Surface = stage | thumbnail | loupe

// What to print: the shape of each ink's sheet, in the order of `Ink.all`, and the inks that are on
// the table, from the top down.
pub data Job {
  sheets: List<Snapshot>,
  inks: List<Ink>,
  ruling: Ruling,
  frame: Frame,
  surface: Surface = :stage,
}

// A printer remembers each surface's plates, and only stamps one again if its sheet has moved.
pub unique type Printer {
  picture: Painting,
  ruling: Ruling? = none,
  screens: List<Screen> = [],
  plates: Map<(Surface, Ink), Stamped> = Map(),
  swatches: Map<List<Ink>, Swatches> = Map(),
}
  // What it remembers is never out of date.
  claim if @ruling is some(ruled) { identical(@screens, separation.screens_of(@picture, ruled)) }
  claim every key, stamped in @plates {
    Int(key.1) < @screens.size
      and stamped.plate == Plate(@screens[Int(key.1)], stamped.sheet.shape(), stamped.frame)
  }

data Stamped { sheet: Snapshot, frame: Frame, plate: Plate }

export fn new_printer() -> Printer { Printer { picture: parrot.portrait() } }

// Gives four bytes for each pixel, which are red, green, blue and opacity.
export fn print(edit printer: Printer, job: Job) -> List<u8> {
  printer.rule(job.ruling)
  var mixes = List.filled(job.frame.pixels * job.frame.pixels, u16(0))
  for ink in job.inks {
    printer.stamp(job, ink)
    add_film(edit mixes, printer.plates[(job.surface, ink)].plate.cover)
  }

  if not printer.swatches.has(job.inks) { printer.swatches[job.inks] = Swatches(job.inks) }
  printer.swatches[job.inks].pixels_for(mixes)
}

// This is for a job that's too large to be worth remembering.
export fn print_once(job: Job) -> List<u8> {
  claim any print(_, printed) returned pixels { identical(printed, job) and result == pixels }

  var printer = new_printer()
  print(edit printer, job)
}

fn Printer.rule(edit self, ruling: Ruling) {
  claim @ruling == ruling

  if @ruling == ruling { return }
  @ruling = ruling
  @screens = separation.screens_of(@picture, ruling)
  @plates.clear()
}

fn Printer.stamp(edit self, job: Job, ink: Ink) {
  claim @plates.get((job.surface, ink)) is some(it)
    and it.sheet == job.sheets[Int(ink)]
    and (it.frame == job.frame or identical(it.frame, job.frame))

  (sheet, frame) = (job.sheets[Int(ink)], job.frame)
  key = (job.surface, ink)
  if @plates.get(key) is some(last) and last.frame == frame and last.sheet == sheet { return }
  @plates[key] = Stamped { sheet, frame, plate: Plate(@screens[Int(ink)], sheet.shape(), frame) }
}

// A pixel's *mix* has four bits for the cover of each ink, and the top ink's are the highest.
fn add_film(edit mixes: [u16], cover: [u8]) {
  require mixes.size == cover.size

  for i in 0..mixes.size { mixes[i] = (mixes[i] <<% 4) | u16(cover[i] >> 4) }
}

// The color of every mix of some inks, as the four bytes of a pixel.
data Swatches { colors: List<u32> }

fn Swatches.new(inks: [Ink]) -> Swatches {
  Swatches { colors: List.filled_by(16.pow(inks.size), mix => packed(color_of(mix, inks))) }
}

fn color_of(mix: Int, inks: [Ink]) -> Color {
  films = List.filled_by(inks.size, i => {
    Film { ink: inks[i], cover: (mix >> (4 * (inks.size - 1 - i))) & 15 }
  })

  ink.overprint(films)
}

fn packed(color: Color) -> u32 {
  u32(color.red) | (u32(color.green) << 8) | (u32(color.blue) << 16) | 0xff00_0000
}

fn Swatches.pixels_for(self, mixes: [u16]) -> List<u8> {
  var pixels = List.filled(mixes.size * 4, u8(0))
  for i, mix in mixes { pixels.store_le32(i * 4, @colors[mix]) }
  pixels
}
