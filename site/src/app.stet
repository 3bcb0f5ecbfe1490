import browser
import site
import ./ink { Ink }
import ./mesh { Shape }
import ./plate { Frame }
import ./printer { Job }

const config = site.Config { base: "./", wasm: ["site/src/printer"] }

const pixels = 760

fn show_print(canvas: HTMLCanvasElement) {
  pen = canvas.get_context("2d") else return
  var press = printer.new_printer()
  job = Job { shapes: Ink.all.map(_ => Shape.flat()), inks: Ink.all, frame: Frame { pixels } }
  pen.put_image_data(ImageData(Uint8ClampedArray(printer.print(edit press, job)), pixels), 0, 0)
}

view Page() {
  <canvas
    width={pixels}
    height={pixels}
    role="img"
    aria-label="The print"
    on.mount={show_print(element)}
  ></canvas>
}
