// The backdrop. Interference only shows where two inks are both dotted, so it's kept to middle
// tones of all four, and is calm enough for a pattern to be seen on.
import ../point { Point, point }
import ./outline { Blade, circle }
import ./painting { Painting, Tint, cmyk }

pub fn backdrop() -> Painting {
  var scene = Painting(
    :fade(point(500.0, 0.0), cmyk(62, 34, 12, 20), point(300.0, 1000.0), cmyk(60, 24, 56, 28))
  )

  sun = point(450.0, 390.0)
  scene.fill(circle(sun, 440.0), :plain(cmyk(40, 24, 36, 12)), blur: 200.0, opacity: 0.7)
  scene.fill(
    circle(sun, 365.0),
    :fade(point(450.0, 60.0), cmyk(14, 18, 66, 5), point(450.0, 750.0), cmyk(16, 44, 62, 9)),
  )

  (deep, fresh) = (cmyk(76, 30, 62, 46), cmyk(58, 12, 76, 14))
  frond(
    edit scene,
    Blade { root: point(1060.0, 620.0), tip: point(860.0, 40.0), width: 300.0, bend: 0.1 },
    deep,
    fresh,
  )
  frond(
    edit scene,
    Blade { root: point(420.0, 1080.0), tip: point(20.0, 640.0), width: 330.0, bend: 0.1 },
    deep,
    fresh,
  )
  frond(
    edit scene,
    Blade { root: point(-90.0, 200.0), tip: point(230.0, -10.0), width: 190.0, bend: 0.08 },
    deep,
    fresh,
  )
  scene
}

// A palm leaf that fills `shape`, and whose leaflets go from one tint at the stem to another.
fn frond(edit scene: Painting, shape: Blade, at_stem: Tint, at_tip: Tint) {
  leaflets = 11
  for i in 0..leaflets {
    share = F64(i) / F64(leaflets)
    root = shape.spine(share)
    ahead = shape.spine(share + 0.01) - root
    length = shape.width * (0.75 - 0.35 * share)
    for way in [-1.0, 1.0] {
      tip = root + ahead.turned(way * (1.05 - 0.8 * share * share)) * (length / ahead.length())
      leaflet = Blade { root, tip, width: length * 0.2, bend: 0.05 * way }
      scene.fill(leaflet.outline(), :fade(root, at_stem, tip, at_tip))
    }
  }

  scene.fill(Blade { ..shape, width: 14.0 }.outline(), :plain(at_tip))
}
