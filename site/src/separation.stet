// Separates a painting into four screens of dots.
import ./art/painting { Painting, Tint }
import ./ink { Ink }
import ./point { Point, point }
import ./ruling { Ruling }
import ./screen { Screen }

// The screens are in the order of `Ink.all`.
pub fn screens_of(picture: Painting, ruling: Ruling) -> List<Screen> {
  Ink.all.map(ink => {
    Screen(
      ruling.angle(ink),
      home => with_black(picture.tint_at(home)).of_ink(ink),
      nudge: if ruling == :printers { Point {} } else { seat(ink) },
    )
  })
}

// Each ink's dots sit between those of the others. So where the black screen slides over them, it
// hides one color after another, and its bands are iridescent and not just gray. At a printer's
// angles the screens share a center instead, which makes the familiar rosette.
fn seat(ink: Ink) -> Point {
  match ink {
    :cyan => point(0.5, 0.0)
    :magenta => point(0.0, 0.0)
    :yellow => point(0.0, 0.5)
    :black => point(0.5, 0.5)
  }
}

const black_in_a_color = 0.25

// Black is the one ink that interferes strongly with all the others. So every rich color gets some
// black dots, and gives up a little of its own ink to make room for them.
fn with_black(tint: Tint) -> Tint {
  richness = min(1.0, 1.7 * max(max(tint.cyan, tint.magenta), 0.3 * tint.yellow))
  added = black_in_a_color * richness
  black = max(tint.black, added) + 0.25 * min(tint.black, added)
  Tint { ..tint * (1.0 - 0.6 * added), black: min(black, 1.0) }
}

expect with_black(Tint {}) == Tint {}
expect with_black(Tint { magenta: 1.0 }) == Tint { magenta: 0.85, black: 0.25 }
expect with_black(Tint { cyan: 1.0, black: 1.0 }).black == 1.0
