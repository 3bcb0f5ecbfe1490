// A canvas that shows the sheets, or some of them, and keeps itself up to date.
import browser
import ./ink { Ink }
import ./mesh
import ./plate { Frame, Pixels }
import ./playback
import ./point { Point }
import ./printer { Job, Surface }
import ./studio/clock

data Order { canvas: HTMLCanvasElement, job: Job }

var orders: List<Order> = []

// All the canvases share one printer, since its screens take a moment to make.
task fill_orders {
  var press = printer.new_printer()
  loop {
    await until not @orders.is_empty()
    for order in replace(edit @orders, []) {
      paint(order.canvas, printer.print(edit press, order.job), order.job.frame.pixels)
    }
  }
}

fn paint(canvas: HTMLCanvasElement, colors: [u8], pixels: Pixels) {
  pen = canvas.get_context("2d") else return
  if canvas.width != pixels or canvas.height != pixels {
    canvas.width = pixels
    canvas.height = pixels
  }

  pen.put_image_data(ImageData(Uint8ClampedArray(colors), pixels), 0, 0)
}

// A larger print than this would be too slow to move.
const most_pixels = 1600

// While the sheets move too fast for the device, the print is no larger than this.
const draft_pixels = 800

var pixel_ratio = window.device_pixel_ratio

// The ratio changes when the page is zoomed, or its window is moved to another screen.
task follow_pixel_ratio {
  loop {
    _ = await window.match_media("(resolution: {@pixel_ratio}dppx)").next_change()
    @pixel_ratio = window.device_pixel_ratio
  }
}

// A canvas has a pixel for each of the screen's, since scaling it would add a moiré of its own.
fn pixels_for(width: Int) -> Pixels {
  limit: Pixels = if clock.is_hurried { draft_pixels } else { most_pixels }
  (F64(width) * @pixel_ratio).round().to_int_clamped(1, limit)
}

// A thumbnail costs nearly as much as the print, since it has as many dots.
const thumbnail_rest = 100ms

pub view ProofCanvas(
  surface: Surface,
  inks: List<Ink>,
  corner: Point = Point {},
  side: F64 = mesh.side,
  ...canvas,
) {
  var width: Int? = none
  live job = @width.map(it => {
    frame = Frame { corner, side, pixels: pixels_for(it) }
    Job { sheets: playback.shown.sheets, inks, ruling: playback.shown.ruling, frame, surface }
  })

  fn keep_printing(element: HTMLCanvasElement) {
    ResizeObserver(_ => @width = element.client_width).observe(element)
    var printed: Job? = none
    loop {
      await until @job != printed
      printed = @job
      if printed is some(next) { @orders.push(Order { canvas: element, job: next }) }
      if surface == :thumbnail { await sleep(thumbnail_rest) }
    }
  }

  <canvas role="img" on.mount={await keep_printing(element)} ...></canvas>
}
