// A scarlet macaw, from the shoulders up, looking to the left.
import random
import ../point { Point, point }
import ./jungle
import ./outline { Blade, Outline, circle, loop_through }
import ./painting { Painting, Tint, cmyk }

const scarlet = cmyk(6, 90, 90, 3)
const flame = cmyk(2, 70, 96, 1)
const crimson = cmyk(26, 92, 72, 34)
const shadow = cmyk(50, 74, 50, 66)
const jet = cmyk(60, 55, 45, 94)

pub fn portrait() -> Painting {
  var scene = jungle.backdrop()
  paint_body(edit scene)
  paint_wing(edit scene)
  paint_face(edit scene)
  paint_beak(edit scene)
  paint_eye(edit scene, point(452.0, 296.0))
  scene
}

// Each feather casts a little shadow on those beneath it.
fn feather(edit scene: Painting, blade: Blade, at_root: Tint, at_tip: Tint, shade: F64) {
  cast = Blade { ..blade, tip: blade.tip + point(0.0, 9.0), width: blade.width + 8.0 }
  scene.fill(cast.outline(), :plain(shadow), blur: 12.0, opacity: shade)
  scene.fill(blade.outline(), :fade(blade.spine(0.35), at_root, blade.tip, at_tip))
}

fn body() -> Outline {
  loop_through([
    (318, 246), (372, 168), (480, 128), (596, 160), (676, 262), (716, 396), (790, 510), (900, 700),
    (960, 1060), (430, 1060), (356, 860), (350, 690), (392, 560), (340, 400),
  ])
}

// The feathers are laid from the bottom up, like tiles on a roof, and grow smaller toward the
// crown.
fn paint_body(edit scene: Painting) {
  outline = body()
  scene.fill(outline, :plain(scarlet.toward(crimson, 0.3)))
  var chance = random.new(7)
  var y = 1000.0
  while y > 130.0 {
    size = 26.0 + y * 0.05
    var x = 920.0 - size * chance.float()
    while x > 300.0 {
      root = point(x, y + size * 0.5 * chance.float())
      if outline.depth_at(root) > size * 0.35 + max(0.0, 260.0 - y) * 0.2 {
        plume(edit scene, root, size, chance.float())
      }

      x -= size * 0.85
    }

    y -= size * 0.8
  }
}

// A body feather sweeps back from the beak and then down. The light comes from the top left.
fn plume(edit scene: Painting, root: Point, size: F64, variety: F64) {
  flow = (root - point(330.0, 270.0)) / 300.0 + point(0.0, max(0.0, root.y - 130.0) / 220.0)
  tip = root + flow.turned(0.3 * variety - 0.15) * (size * 2.1 / flow.length())
  dusk = ((root.x - 520.0) / 420.0 + (root.y - 450.0) / 900.0).clamp(0.0, 0.75)
  lit = scarlet.toward(flame, variety)
  feather(
    edit scene,
    Blade { root, tip, width: size * 1.05, bend: -0.04 },
    scarlet.toward(crimson, dusk + 0.1),
    lit.toward(crimson, dusk * 0.5),
    0.3 + root.y * 0.0002,
  )
}

// One row of the wing's feathers, whose roots lie along a curve.
data Row { roots: Blade, count: Int, length: F64, width: F64, at_root: Tint, at_tip: Tint }

fn row(y: F64, count: Int, length: F64, at_root: Tint, at_tip: Tint) -> Row {
  spread = (y - 440.0).sqrt()
  roots = Blade {
    root: point(690.0 - spread * 7.5, y + 30.0),
    tip: point(640.0 + spread * 16.0, y - spread * 5.0),
    width: 0.0,
    bend: 0.08,
  }

  Row { roots, count, length, width: 62.0, at_root, at_tip }
}

fn paint_wing(edit scene: Painting) {
  (navy, azure) = (cmyk(100, 62, 4, 28), cmyk(100, 20, 2, 2))
  (gold, green) = (cmyk(2, 24, 96, 2), cmyk(72, 8, 84, 6))
  rows = [
    row(880.0, 8, 300.0, navy, azure),
    row(800.0, 8, 190.0, navy, azure),
    row(735.0, 7, 160.0, gold, green),
    row(670.0, 7, 140.0, cmyk(2, 40, 96, 4), cmyk(8, 6, 94, 0)),
    row(610.0, 6, 125.0, cmyk(2, 56, 94, 4), gold),
    row(550.0, 5, 115.0, crimson, flame),
    row(495.0, 4, 110.0, scarlet.toward(crimson, 0.4), flame),
  ]

  for each_row in rows {
    for i in reverse 0..each_row.count {
      share = F64(i) / F64(each_row.count - 1)
      root = each_row.roots.spine(share)
      tip = root + point(0.0, each_row.length).turned(-0.12 - 0.36 * share)
      blade = Blade { root, tip, width: each_row.width, bend: 0.03 }
      feather(edit scene, blade, each_row.at_root, each_row.at_tip, 0.5)
    }
  }
}

// A macaw's cheek is bare white skin, with thin lines of tiny feathers on it.
fn paint_face(edit scene: Painting) {
  cheek = loop_through([
    (322, 262), (392, 232), (480, 228), (538, 286), (528, 380), (484, 462), (424, 510), (370, 440),
    (330, 380),
  ])
  scene.fill(cheek, :plain(crimson), blur: 36.0, opacity: 0.8)
  scene.fill(
    cheek,
    :fade(point(420.0, 270.0), cmyk(0, 3, 4, 0), point(480.0, 500.0), cmyk(10, 22, 18, 5)),
  )

  for (from, to) in [
    (point(372.0, 330.0), point(516.0, 338.0)),
    (point(384.0, 366.0), point(506.0, 378.0)),
    (point(412.0, 404.0), point(486.0, 420.0)),
    (point(356.0, 300.0), point(410.0, 254.0)),
  ] {
    line = Blade { root: from, tip: to, width: 9.0, bend: if to.y < from.y { -0.1 } else { 0.13 } }
    scene.fill(line.outline(), :plain(scarlet), opacity: 0.8)
  }
}

fn paint_beak(edit scene: Painting) {
  lower = loop_through([
    (226, 440), (340, 384), (404, 420), (428, 496), (388, 562), (312, 574), (252, 528),
  ])
  scene.fill(lower, :fade(point(300.0, 440.0), jet, point(330.0, 600.0), cmyk(56, 46, 34, 70)))
  sheen = Blade { root: point(272.0, 512.0), tip: point(392.0, 520.0), width: 18.0, bend: 0.2 }
  scene.fill(sheen.outline(), :plain(cmyk(40, 28, 18, 26)), blur: 18.0, opacity: 0.8)

  upper = loop_through([
    (326, 240), (326, 240), (238, 252), (164, 320), (130, 416), (146, 516), (208, 604), (208, 604),
    (206, 524), (232, 462), (276, 444), (276, 444), (312, 414), (358, 398), (358, 398), (352, 320),
  ])
  scene.fill(upper, :plain(shadow), blur: 26.0)
  scene.fill(
    upper,
    :fade(point(200.0, 300.0), cmyk(0, 3, 12, 0), point(290.0, 500.0), cmyk(12, 26, 44, 12)),
  )

  wedge = loop_through([
    (350, 326), (350, 326), (360, 400), (360, 400), (270, 446), (270, 446), (322, 388),
  ])
  scene.fill(wedge, :plain(jet), blur: 9.0)
  hook = loop_through([(156, 524), (208, 604), (208, 604), (205, 530), (184, 540)])
  scene.fill(
    hook,
    :fade(point(180.0, 500.0), cmyk(14, 26, 40, 20), point(200.0, 580.0), jet),
    blur: 9.0,
  )
  gleam = Blade { root: point(280.0, 268.0), tip: point(158.0, 430.0), width: 24.0, bend: 0.16 }
  scene.fill(gleam.outline(), :plain(Tint {}), blur: 16.0)
  scene.fill(circle(point(312.0, 278.0), 9.0), :plain(shadow), blur: 8.0)
}

fn paint_eye(edit scene: Painting, center: Point) {
  scene.fill(circle(center, 45.0), :plain(cmyk(20, 20, 12, 10)), blur: 16.0, opacity: 0.7)
  scene.fill(circle(center, 36.0), :plain(jet))
  scene.fill(circle(center, 29.0), :plain(cmyk(2, 10, 80, 0)))
  scene.fill(circle(center + point(-2.0, 0.0), 18.0), :plain(jet))
  scene.fill(circle(center + point(-9.0, -9.0), 7.0), :plain(Tint {}))
}
