// A canvas that shows the sheets, or some of them, and keeps itself up to date.
import browser
import ./ink { Ink }
import ./mesh
import ./plate { Frame, Pixels }
import ./playback
import ./point { Point }
import ./printer { Job, Surface }
import ./studio

data Order { canvas: HTMLCanvasElement, job: Job }

var orders: List<Order> = []

// All the canvases share one printer, since its screens take a moment to make.
task fill_orders {
  var press = printer.new_printer()
  loop {
    await until not @orders.is_empty()
    for order in replace(edit @orders, []) {
      paint(order.canvas, printer.print(edit press, order.job), order.job.frame.pixels)
    }
  }
}

fn paint(canvas: HTMLCanvasElement, colors: [u8], pixels: Pixels) {
  pen = canvas.get_context("2d") else return
  if canvas.width != pixels or canvas.height != pixels {
    canvas.width = pixels
    canvas.height = pixels
  }

  pen.put_image_data(ImageData(Uint8ClampedArray(colors), pixels), 0, 0)
}

// A larger print than this would be too slow to move.
const most_pixels = 1600

pub view ProofCanvas(
  surface: Surface,
  inks: List<Ink>,
  corner: Point = Point {},
  side: F64 = mesh.side,
  ...canvas,
) {
  var pixels: Pixels? = none
  live job = @pixels.map(size => {
    Job {
      sheets: playback.sheets,
      inks,
      ruling: studio.ruling,
      frame: Frame { corner, side, pixels: size },
      surface,
    }
  })

  // The canvas has a pixel for each of the screen's, since scaling it would add a moiré of its own.
  fn measure(element: HTMLCanvasElement) {
    width = F64(element.client_width) * window.device_pixel_ratio
    @pixels = width.round().to_int_clamped(1, most_pixels)
  }

  fn keep_printing(element: HTMLCanvasElement) {
    ResizeObserver(_ => measure(element)).observe(element)
    window.on_resize(_ => measure(element))
    var printed: Job? = none
    loop {
      await until @job != printed
      printed = @job
      if printed is some(next) { @orders.push(Order { canvas: element, job: next }) }
    }
  }

  <canvas role="img" on.mount={await keep_printing(element)} ...></canvas>
}
