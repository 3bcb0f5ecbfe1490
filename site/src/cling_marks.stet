// The marks that cling leaves: a bead at each spot where the sheets cling, and a ring where they've
// just parted. The beads are bright where it's the sheet in hand that clings.
import browser
import math { tau }
import ./mesh
import ./point { Point, point }
import ./studio/desk
import ./studio/rubber { Tear }

pub view ClingMarks() {
  live chosen = if desk.tool == :press { Bead.large } else { Bead.small }
  live marks = (@chosen, rubber.clinging, rubber.clinging_in_hand, rubber.tears)

  fn keep_drawing(canvas: HTMLCanvasElement) {
    pen = canvas.get_context("2d") else return
    pictures = Bead.all.map(bead => bead.picture())
    loop {
      drawn = @marks
      pen.clear_rect(0, 0, mesh.side, mesh.side)
      (bead, all, in_hand, tears) = drawn
      picture = pictures[Int(bead)]
      if all.size > in_hand.size { draw_beads(pen, bead, picture, all, opacity: bead.faint) }
      draw_beads(pen, bead, picture, in_hand)
      draw_tears(pen, tears)
      await until @marks != drawn
    }
  }

  <canvas
    class="marks"
    width={mesh.side}
    height={mesh.side}
    aria-hidden="true"
    on.mount={await keep_drawing(element)}
  ></canvas>
}

// A bead's picture is a square of this `side`. Large beads show where a rub has been. Small ones
// leave the moiré in sight, since their squares are just a twenty-fifth of a patch. `faint` is
// the opacity where it's only other sheets that cling.
table Bead | side: F64 | radius: F64 | rim: F64 | faint: F64 {
  large    | 16.0      | 5.5         | 2.5      | 0.35
  small    | 5.0       | 2.4         | 1.1      | 0.7
}

// Copying one picture of a bead is many times faster than drawing thousands of circles.
fn Bead.picture(self) -> OffscreenCanvas {
  picture = OffscreenCanvas(@side, @side)
  pen = picture.get_context("2d") else return picture
  pen.arc(@side / 2.0, @side / 2.0, @radius, 0, tau)
  pen.fill_style = "white"
  pen.fill()
  pen.stroke_style = "#161418"
  pen.line_width = @rim
  pen.stroke()
  picture
}

// A small bead goes on whole pixels, since it would be a wider, gray blur if it fell between them.
fn Bead.corner_at(self, spot: Point) -> Point {
  corner = spot - point(@side, @side) / 2.0
  if self == :small { point(corner.x.round(), corner.y.round()) } else { corner }
}

fn draw_beads(
  pen: CanvasRenderingContext2D,
  bead: Bead,
  picture: OffscreenCanvas,
  spots: [Point],
  opacity: F64 = 1.0,
) {
  pen.global_alpha = opacity
  for spot in spots {
    corner = bead.corner_at(spot)
    pen.draw_image(picture, corner.x, corner.y)
  }

  pen.global_alpha = 1.0
}

fn draw_tears(pen: CanvasRenderingContext2D, tears: [Tear]) {
  pen.line_width = 2.5
  for tear in tears {
    pen.stroke_style = "rgb(255 255 255 / {tear.freshness})"
    pen.begin_path()
    pen.arc(tear.position.x, tear.position.y, 24.0 - 20.0 * tear.freshness, 0, tau)
    pen.stroke()
  }
}
