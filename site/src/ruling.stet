// The angles at which the four screens are ruled.
//
// Two screens beat against each other in bands that grow as their angles get closer. Printers keep
// theirs 30° apart so that the bands are too small to see, and it takes a big twist to bring them
// out. With screens that are a hair apart, the lightest pluck does.
import ./ink { Ink }

pub table Ruling | label: Str     | cyan: F64 | magenta: F64 | yellow: F64 | black: F64 {
  hairline       | "A hair apart" | 44.7      | 45.3         | 44.5        | 45.0
  fanned         | "Fanned"       | 41.0      | 49.0         | 37.0        | 45.0
  printers       | "Printer’s"    | 15.0      | 75.0         | 0.0         | 45.0
}

// In degrees, clockwise from the horizontal.
pub fn Ruling.angle(self, ink: Ink) -> F64 {
  match ink {
    :cyan => @cyan
    :magenta => @magenta
    :yellow => @yellow
    :black => @black
  }
}

test "in every ruling, each screen has its own angle" (ruling: Ruling, a: Ink, b: Ink) {
  expect (ruling.angle(a) == ruling.angle(b)) == (a == b)
}
