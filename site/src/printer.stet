// Turns the four sheets into pixels. This is the page's heavy work, so it runs as Wasm.
import ./art/painting { Painting }
import ./art/parrot
import ./ink { Color, Film, Ink }
import ./plate { Frame, Plate }
import ./ruling { Ruling }
import ./screen { Screen }
import ./separation
import ./snapshot { Snapshot }

// What to print: the shape of each ink's sheet, in the order of `Ink.all`, and the inks that are on
// the table, from the top down.
pub data Job { sheets: List<Snapshot>, inks: List<Ink>, ruling: Ruling, frame: Frame }

// A printer remembers its last job, and only stamps a plate again if that sheet has moved.
pub unique type Printer {
  picture: Painting,
  ruling: Ruling? = none,
  screens: List<Screen> = [],
  plates: List<Stamped?> = [],
  swatches: Swatches = Swatches([]),
}

data Stamped { sheet: Snapshot, frame: Frame, plate: Plate }

export fn new_printer() -> Printer { Printer { picture: parrot.portrait() } }

// Gives four bytes for each pixel, which are red, green, blue and opacity.
export fn print(edit printer: Printer, job: Job) -> List<u8> {
  if printer.ruling != job.ruling {
    printer.ruling = job.ruling
    printer.screens = separation.screens_of(printer.picture, job.ruling)
    printer.plates = List.filled(Ink.all.size, none)
  }

  if printer.swatches.inks != job.inks { printer.swatches = Swatches(job.inks) }

  var mixes = List.filled(job.frame.pixels * job.frame.pixels, u16(0))
  for ink in job.inks {
    (sheet, frame) = (job.sheets[Int(ink)], job.frame)
    edit kept = printer.plates[Int(ink)]
    if not (kept is some(last) and last.frame == frame and last.sheet == sheet) {
      kept = Stamped { sheet, frame, plate: Plate(printer.screens[Int(ink)], sheet.shape(), frame) }
    }

    if kept is some(stamped) { add_film(edit mixes, stamped.plate.cover) }
  }

  printer.swatches.pixels_for(mixes)
}

// A pixel's *mix* has four bits for the cover of each ink, and the top ink's are the highest.
fn add_film(edit mixes: [u16], cover: [u8]) {
  require mixes.size == cover.size

  for i in 0..mixes.size { mixes[i] = (mixes[i] <<% 4) | u16(cover[i] >> 4) }
}

// The color of every mix of some inks, as the four bytes of a pixel.
data Swatches { inks: List<Ink>, colors: List<u32> }

fn Swatches.new(inks: [Ink]) -> Swatches {
  Swatches { inks, colors: List.filled_by(16.pow(inks.size), mix => packed(color_of(mix, inks))) }
}

fn color_of(mix: Int, inks: [Ink]) -> Color {
  films = List.filled_by(inks.size, i => {
    Film { ink: inks[i], cover: (mix >> (4 * (inks.size - 1 - i))) & 15 }
  })

  ink.overprint(films)
}

fn packed(color: Color) -> u32 {
  u32(color.red) | (u32(color.green) << 8) | (u32(color.blue) << 16) | 0xff00_0000
}

fn Swatches.pixels_for(self, mixes: [u16]) -> List<u8> {
  var pixels = List.filled(mixes.size * 4, u8(0))
  for i, mix in mixes { pixels.store_le32(i * 4, @colors[mix]) }
  pixels
}
