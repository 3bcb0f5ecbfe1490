// Makes the prints that are only needed once, for a poster or for a study's picture.
import browser
import worker
import ./printer { Job }

// This is done in a worker if there is one, so that plucking goes on meanwhile.
pub fn print_in_a_worker(job: Job) -> List<u8> {
  (await worker.run(() => printer.print_once(job))) else printer.print_once(job)
}

// If CSS scaled a print down, it would skip pixels, and show a moiré that isn't there.
pub fn shrink(sheet: OffscreenCanvas, preview: HTMLCanvasElement) {
  preview.width = (F64(preview.client_width) * window.device_pixel_ratio).round()
  preview.height = preview.width * sheet.height / sheet.width
  pen = preview.get_context("2d") else return
  pen.image_smoothing_quality = :high
  pen.draw_image(sheet, 0, 0, preview.width, preview.height)
}
