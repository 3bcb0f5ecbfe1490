// The backdrop. Interference only shows where two inks are both dotted, so it's kept to middle
// tones of all four, and is calm enough for a pattern to be seen on.
import ../point { Point, point }
import ./outline { Blade, circle }
import ./painting { Painting, cmyk }

pub fn backdrop() -> Painting {
  var scene = Painting(
    :fade(point(500.0, 0.0), cmyk(72, 46, 26, 38), point(300.0, 1000.0), cmyk(72, 38, 44, 40))
  )

  scene.fill(circle(point(420.0, 380.0), 400.0), :plain(cmyk(74, 26, 34, 28)), blur: 420.0)

  for shape in fronds { frond(edit scene, shape) }
  scene
}

const fronds = [
  Blade { root: point(1060.0, 620.0), tip: point(880.0, 90.0), width: 260.0, bend: 0.1 },
  Blade { root: point(400.0, 1100.0), tip: point(30.0, 700.0), width: 290.0, bend: 0.1 },
]

const deep_green = cmyk(76, 30, 62, 46)
const fresh_green = cmyk(60, 10, 80, 12)

// A palm leaf that fills `shape`.
fn frond(edit scene: Painting, shape: Blade) {
  leaflets = 11
  for i in 0..leaflets {
    share = F64(i) / F64(leaflets)
    root = shape.spine(share)
    ahead = shape.spine(share + 0.01) - root
    length = shape.width * (0.75 - 0.35 * share)
    for way in [-1.0, 1.0] {
      tip = root + ahead.turned(way * (1.05 - 0.8 * share * share)) * (length / ahead.length())
      leaflet = Blade { root, tip, width: length * 0.2, bend: 0.05 * way }
      scene.fill(leaflet.outline(), :fade(root, deep_green, tip, fresh_green))
    }
  }

  scene.fill(Blade { ..shape, width: 14.0 }.outline(), :plain(fresh_green))
}
