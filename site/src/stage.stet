// The print itself, which is where the pointer takes hold.
import browser
import ./mesh
import ./plate { Frame, Pixels }
import ./point { Point, point }
import ./printer { Job }
import ./studio

// A larger print than this would be too slow to move.
const most_pixels = 1500

var pixels: Pixels? = none

// The canvas has a pixel for each of the screen's, since scaling it would add a moiré of its own.
fn measure(canvas: HTMLCanvasElement) {
  width = canvas.get_bounding_client_rect().width * window.device_pixel_ratio
  @pixels = width.round().to_int_clamped(1, most_pixels)
}

live job = @pixels.map(size => {
  Job {
    sheets: studio.sheets,
    inks: studio.stack.on_table(),
    ruling: studio.ruling,
    frame: Frame { pixels: size },
  }
})

fn keep_printing(canvas: HTMLCanvasElement) {
  ResizeObserver(_ => measure(canvas)).observe(canvas)
  pen = canvas.get_context("2d") else return
  var press = printer.new_printer(), printed: Job? = none
  loop {
    await until @job != printed
    printed = @job
    next = printed else continue
    size = next.frame.pixels
    if canvas.width != size {
      canvas.width = size
      canvas.height = size
    }

    pen.put_image_data(ImageData(Uint8ClampedArray(printer.print(edit press, next)), size), 0, 0)
  }
}

fn position_of(event: PointerEvent) -> Point { point(event.x, event.y) * (mesh.side / event.width) }

pub view Stage() {
  <div class="stage">
    <canvas
      class="print tool-{studio.tool.name}"
      role="img"
      aria-label="The print"
      on.mount={await keep_printing(element)}
      on.pointerdown={if event.button == 0 { studio.touch(event.id, position_of(event)) }}
      on.pointermove={studio.drag(event.id, position_of(event))}
      on.pointerup={studio.lift(event.id)}
      on.pointercancel={studio.cancel(event.id)}
    ></canvas>
  </div>
}
