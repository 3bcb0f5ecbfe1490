// The layout of a poster, which is 8 by 10 inches at 300 pixels to the inch.
import browser
import math { tau }
import ./ink { Color, Film, Ink }
import ./printer { Job }

pub const width = 2400
pub const height = 3000
const margin = 140
pub const print_pixels = width - 2 * margin

const caption_top = margin + print_pixels + 40
const text_color = "#161418"
const serif = `Georgia, "Iowan Old Style", "Liberation Serif", serif`

type Pen = OffscreenCanvasRenderingContext2D

pub fn draw_print(pen: Pen, colors: [u8]) {
  pen.fill_style = css_color(ink.paper)
  pen.fill_rect(0, 0, width, height)
  pen.put_image_data(ImageData(Uint8ClampedArray(colors), print_pixels), margin, margin)
  for x in [margin / 2, width - margin / 2] { draw_register_mark(pen, x, margin / 2) }
}

// This is the target that a printer lines the four plates up by.
fn draw_register_mark(pen: Pen, x: Int, y: Int) {
  pen.stroke_style = text_color
  pen.line_width = 3
  pen.begin_path()
  pen.arc(x, y, 18, 0, tau)
  pen.move_to(x - 32, y)
  pen.line_to(x + 32, y)
  pen.move_to(x, y - 32)
  pen.line_to(x, y + 32)
  pen.stroke()
}

// Draws everything below the print, over whatever was there.
pub fn draw_caption(pen: Pen, title: Str, job: Job) {
  pen.fill_style = css_color(ink.paper)
  pen.fill_rect(0, caption_top, width, height - caption_top)
  pen.fill_style = text_color
  pen.font = "italic 700 150px {serif}"
  pen.fill_text(title, margin, caption_top + 240, max_width: print_pixels)
  pen.fill_rect(margin, caption_top + 360, print_pixels, 4)

  pen.font = "54px {serif}"
  for i, each_ink in job.inks {
    (x, y) = (margin + i * print_pixels / 4, caption_top + 490)
    pen.fill_style = css_color(ink.overprint([Film { ink: each_ink, cover: ink.full_cover }]))
    pen.begin_path()
    pen.arc(x + 44, y, 44, 0, tau)
    pen.fill()
    pen.fill_style = text_color
    pen.fill_text(label_of(each_ink, job), x + 112, y + 18)
  }
}

pub fn label_of(each_ink: Ink, job: Job) -> Text {
  "{each_ink.label} {job.ruling.angle(each_ink).to_fixed(1)}°"
}

fn css_color(color: Color) -> Text { "rgb({color.red} {color.green} {color.blue})" }
