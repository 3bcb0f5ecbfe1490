// Shows a moment as a poster, to give a title to and to download.
import browser
import icons { Icon }
import widgets/dialog
import widgets/toasts
import ./darkroom
import ./plate { Frame }
import ./playback
import ./poster
import ./printer { Job }
import ./studio/desk
import ./studio/pointers

var subject: Job? = none
var title = "Parrot on Four Rubber Sheets"

// The poster is of the moment that's on show now, whatever the sheets do next.
pub fn open() {
  spec shown = (old playback.timeline).shown()
  claim @subject is some(job)
    and identical(job.sheets, shown.sheets)
    and job.inks == (old desk.order).filter(ink => shown.is_on_table(ink))
    and job.ruling == shown.ruling

  @subject = Job {
    sheets: playback.shown.sheets,
    inks: desk.inks_on_show,
    ruling: playback.shown.ruling,
    frame: Frame { pixels: poster.print_pixels },
  }

  pointers.let_go_of_everything()
}

pub view PosterDialog() {
  if @subject is some(job) { <Preview job={job}/> }
}

view Preview(job: Job) {
  var finished: OffscreenCanvas? = none

  fn develop(preview: HTMLCanvasElement) {
    order = job
    colors = await darkroom.print_in_a_worker(order)
    sheet = OffscreenCanvas(poster.width, poster.height)
    pen = sheet.get_context("2d") else return
    poster.draw_print(pen, colors)
    @finished = sheet
    loop {
      drawn = @title
      poster.draw_caption(pen, drawn, order)
      darkroom.shrink(sheet, preview)
      await until @title != drawn
    }
  }

  <dialog.Dialog class="poster" aria-label="Your poster" on.close={@subject = none}>
    <canvas
      role="img"
      aria-label="A poster in {job.inks.map(ink => poster.label_of(ink, job)).join(", ")}"
      aria-busy={@finished is none}
      on.mount={await develop(element)}
    ></canvas>
    <form on.submit={if @finished is some(sheet) { await download(sheet) }}>
      <h2>"Your poster"</h2>
      <label>"Title" <input maxlength="48" value={edit @title}/></label>
      <p class="hint">
        "It’s a PNG of {poster.width} × {poster.height} pixels, with every dot printed afresh."
      </p>
      <footer>
        <button class="primary" disabled={@finished is none}>
          <Icon name={icons.download}/>
          if @finished is none { "Printing…" } else { "Download" }
        </button>
        <button type="button" on.click={@subject = none}>"Close"</button>
      </footer>
    </form>
  </dialog.Dialog>
}

fn download(sheet: OffscreenCanvas) {
  png = await sheet.convert_to_blob(type: "image/png") catch _ {
    toasts.show("This browser couldn’t make the picture.", kind: :error)
    return
  }

  name = if @title.is_blank() { "Parrot" } else { @title.trim() }
  Files.download(File([png], "{name}.png", type: "image/png"))
}
