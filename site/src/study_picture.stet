// A study's small picture.
import browser
import ./darkroom
import ./plate { Frame }
import ./printer { Job }
import ./study { Study }

// A small print blurs each screen to a tint before they're overlaid, and so has no moiré. That's
// why a study is printed at this size, and then shrunk.
const print_pixels = 1000

data Order { canvas: HTMLCanvasElement, study: Frozen<Study> }

// There's at most one for each id.
var orders = Map<Text, Order>()

// They're printed one at a time.
task fill_orders {
  loop {
    await until not @orders.is_empty()
    for id in @orders.keys() {
      if @orders.swap_remove(id) is some(order) { await fill(order) }
    }
  }
}

fn fill(order: Order) {
  work = order.study.work
  job = Job {
    sheets: work.still().sheets,
    inks: work.stack.on_table(),
    ruling: work.ruling,
    frame: Frame { pixels: print_pixels },
  }

  colors = await darkroom.print_in_a_worker(job)
  print = OffscreenCanvas(print_pixels, print_pixels)
  pen = print.get_context("2d") else return
  pen.put_image_data(ImageData(Uint8ClampedArray(colors), print_pixels), 0, 0)
  darkroom.shrink(print, order.canvas)
}

pub view StudyPicture(id: Text, study: Frozen<Study>) {
  fn keep_printing(canvas: HTMLCanvasElement) {
    ResizeObserver(_ => @orders[id] = Order { canvas, study }).observe(canvas)
  }

  <canvas
    role="img"
    aria-label="The print of {study.name}"
    on.mount={keep_printing(element)}
  ></canvas>
}
