// Shows where the sheets cling, as a wet patch over the print, and where they've just parted. The
// patch is bright where it's the sheet in hand that clings.
import browser
import math { tau }
import ./mesh
import ./point { Point }
import ./studio { Tear }

pub view ClingMarks() {
  live marks = (studio.clinging, studio.clinging_in_hand, studio.tears)

  fn keep_drawing(canvas: HTMLCanvasElement) {
    pen = canvas.get_context("2d") else return
    loop {
      drawn = @marks
      pen.clear_rect(0, 0, mesh.side, mesh.side)
      (all, in_hand, tears) = drawn
      if all.size > in_hand.size { draw_patch(pen, all, opacity: 0.25) }
      draw_patch(pen, in_hand)
      draw_tears(pen, tears)
      await until @marks != drawn
    }
  }

  <canvas
    class="marks"
    width={mesh.side}
    height={mesh.side}
    aria-hidden="true"
    on.mount={await keep_drawing(element)}
  ></canvas>
}

// The discs run together into one patch. Wiping out slightly smaller ones leaves its rim, and then
// the inside gets a faint sheen.
fn draw_patch(pen: CanvasRenderingContext2D, spots: [Point], opacity: F64 = 1.0) {
  pen.fill_style = "rgb(255 255 255 / {opacity})"
  fill_discs(pen, spots, 26.0)
  pen.global_composite_operation = :destination_out
  pen.fill_style = "white"
  fill_discs(pen, spots, 23.0)
  pen.global_composite_operation = :source_over
  pen.fill_style = "rgb(255 255 255 / {0.06 * opacity})"
  fill_discs(pen, spots, 23.0)
}

fn fill_discs(pen: CanvasRenderingContext2D, centers: [Point], radius: F64) {
  for center in centers {
    pen.begin_path()
    pen.arc(center.x, center.y, radius, 0, tau)
    pen.fill()
  }
}

fn draw_tears(pen: CanvasRenderingContext2D, tears: [Tear]) {
  pen.line_width = 2.5
  for tear in tears {
    pen.stroke_style = "rgb(255 255 255 / {tear.freshness})"
    pen.begin_path()
    pen.arc(tear.position.x, tear.position.y, 24.0 - 20.0 * tear.freshness, 0, tau)
    pen.stroke()
  }
}
