// A picture that's built up from patches of color, and can say how much ink any point needs.
import ../ink { Ink }
import ../mesh
import ../point { Point }
import ./outline { Outline }

// How much of the paper each ink covers, from 0 to 1.
pub data Tint { cyan: F64 = 0.0, magenta: F64 = 0.0, yellow: F64 = 0.0, black: F64 = 0.0 }
pub Tint is vector

// A tint as a designer writes it, in percentages.
pub fn cmyk(cyan: Int, magenta: Int, yellow: Int, black: Int) -> Tint {
  Tint { cyan: F64(cyan), magenta: F64(magenta), yellow: F64(yellow), black: F64(black) } / 100.0
}

pub fn Tint.of_ink(self, ink: Ink) -> F64 {
  match ink {
    :cyan => @cyan
    :magenta => @magenta
    :yellow => @yellow
    :black => @black
  }
}

pub fn Tint.toward(self, other: Tint, share: F64) -> Tint { self + (other - self) * share }

// A fade changes from the tint at one point to the tint at another.
pub type Paint = plain(Tint) | fade(from: Point, first: Tint, to: Point, last: Tint)

fn Paint.tint_at(self, at: Point) -> Tint {
  match self {
    :plain(tint) => tint
    :fade(from, first, to, last) => {
      along = to - from
      first.toward(last, ((at - from).dot(along) / along.dot(along)).clamp(0.0, 1.0))
    }
  }
}

data Patch { outline: Outline, paint: Paint, blur: F64, opacity: F64 }

// Each tile of the picture lists the patches that reach it, so that a point needn't try them all.
const tiles_across = 25

fn tile_of(coordinate: F64) -> Int {
  (coordinate * F64(tiles_across) / mesh.side).to_int_clamped(0, tiles_across - 1)
}

pub type Painting { ground: Paint, patches: List<Patch>, tiles: List<List<Size>> }

pub fn Painting.new(ground: Paint) -> Painting {
  Painting { ground, patches: [], tiles: List.filled(tiles_across * tiles_across, List<Size>()) }
}

// Paints over what's there. `blur` is the width of the patch's soft edge.
pub fn Painting.fill(
  edit self,
  take outline: Outline,
  paint: Paint,
  blur: F64 = 5.0,
  opacity: F64 = 1.0,
) {
  (low, high) = outline.bounds()
  for row in tile_of(low.y - blur / 2.0)..=tile_of(high.y + blur / 2.0) {
    for column in tile_of(low.x - blur / 2.0)..=tile_of(high.x + blur / 2.0) {
      @tiles[row * tiles_across + column].push(@patches.size)
    }
  }

  @patches.push(Patch { outline, paint, blur, opacity })
}

// This goes from the top patch down, so that it can stop at one that hides the rest.
pub fn Painting.tint_at(self, at: Point) -> Tint {
  var tint = Tint {}, showing = 1.0
  for index in reverse @tiles[tile_of(at.y) * tiles_across + tile_of(at.x)] {
    patch = @patches[index]
    share = (patch.outline.depth_at(at) / patch.blur + 0.5).clamp(0.0, 1.0) * patch.opacity
    tint += patch.paint.tint_at(at) * (showing * share)
    showing *= 1.0 - share
    if showing == 0.0 { break }
  }

  tint + @ground.tint_at(at) * showing
}
