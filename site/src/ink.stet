// The four process inks, and the color that they make where they overlap.

// The last three columns say how much of the red, green and blue light a solid film of the ink lets
// through.
pub table Ink | label: Str | red: F64 | green: F64 | blue: F64 {
  cyan        | "Cyan"     | 0.01     | 0.45       | 0.88
  magenta     | "Magenta"  | 0.88     | 0.015      | 0.26
  yellow      | "Yellow"   | 1.0      | 0.87       | 0.01
  black       | "Black"    | 0.012    | 0.011      | 0.016
}

// How much of a pixel an ink covers, in fifteenths.
pub const full_cover = 15
pub type Cover = Int where 0 <= it <= full_cover

// One ink, as it lies on one pixel.
pub data Film { ink: Ink, cover: Cover }
pub data Color { red: u8, green: u8, blue: u8 }

pub const paper = Color { red: 253, green: 249, blue: 240 }

type Light = red | green | blue

// Printers measure an ink by its density, which is the logarithm of the light that it stops, so
// that densities add up where films overlap. These are whole numbers, because a sum of floats
// would depend on its order.
const density_scale = 1000.0

fn Film.density(self, light: Light) -> u16 {
  through_ink = match light {
    :red => @ink.red
    :green => @ink.green
    :blue => @ink.blue
  }

  through_pixel = 1.0 - (1.0 - through_ink) * F64(@cover) / F64(full_cover)
  u16((-through_pixel.ln() * density_scale).round().to_int_clamped(0, 65_535))
}

fn total_density(films: [Film], light: Light) -> Int { films.sum(film => Int(film.density(light))) }

// A screen's values go as about this power of the light that they give.
const gamma = 1.8

fn dimmed(level: u8, density: Int) -> u8 {
  u8((F64(level) * (-F64(density) / density_scale / gamma).exp()).round().to_int_clamped(0, 255))
}

// The color of paper that's seen through these films, which are listed from the top down.
pub fn overprint(films: [Film]) -> Color {
  Color {
    red: dimmed(paper.red, total_density(films, :red)),
    green: dimmed(paper.green, total_density(films, :green)),
    blue: dimmed(paper.blue, total_density(films, :blue)),
  }
}

// Overlapping inks give the same color in any stacking order.
pub proof fn any_order_gives_the_same_color(films: [Film], restacked: [Film]) {
  claim if is_permutation(films, restacked) { overprint(films) == overprint(restacked) }
}
