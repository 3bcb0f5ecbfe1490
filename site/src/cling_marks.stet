// Shows a bead at each spot where the sheets cling, and a ring where they've just parted. The beads
// are bright where it's the sheet in hand that clings.
import browser
import math { tau }
import ./mesh
import ./point { Point }
import ./studio { Tear }

pub view ClingMarks() {
  live marks = (studio.clinging, studio.clinging_in_hand, studio.tears)

  fn keep_drawing(canvas: HTMLCanvasElement) {
    pen = canvas.get_context("2d") else return
    bead = new_bead()
    loop {
      drawn = @marks
      pen.clear_rect(0, 0, mesh.side, mesh.side)
      (all, in_hand, tears) = drawn
      if all.size > in_hand.size { draw_beads(pen, bead, all, opacity: 0.35) }
      draw_beads(pen, bead, in_hand)
      draw_tears(pen, tears)
      await until @marks != drawn
    }
  }

  <canvas
    class="marks"
    width={mesh.side}
    height={mesh.side}
    aria-hidden="true"
    on.mount={await keep_drawing(element)}
  ></canvas>
}

const bead_side = 16.0

// Copying one picture of a bead is many times faster than drawing thousands of circles.
fn new_bead() -> OffscreenCanvas {
  bead = OffscreenCanvas(bead_side, bead_side)
  pen = bead.get_context("2d") else return bead
  pen.arc(bead_side / 2.0, bead_side / 2.0, 5.5, 0, tau)
  pen.fill_style = "white"
  pen.fill()
  pen.stroke_style = "#161418"
  pen.line_width = 2.5
  pen.stroke()
  bead
}

fn draw_beads(
  pen: CanvasRenderingContext2D,
  bead: OffscreenCanvas,
  spots: [Point],
  opacity: F64 = 1.0,
) {
  pen.global_alpha = opacity
  for spot in spots {
    pen.draw_image(bead, spot.x - bead_side / 2.0, spot.y - bead_side / 2.0)
  }

  pen.global_alpha = 1.0
}

fn draw_tears(pen: CanvasRenderingContext2D, tears: [Tear]) {
  pen.line_width = 2.5
  for tear in tears {
    pen.stroke_style = "rgb(255 255 255 / {tear.freshness})"
    pen.begin_path()
    pen.arc(tear.position.x, tear.position.y, 24.0 - 20.0 * tear.freshness, 0, tau)
    pen.stroke()
  }
}
