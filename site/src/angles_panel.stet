// The choice of screen angles, beside a loupe that shows what they do.
import ./loupe { AngleReadings, Loupe }
import ./playback
import ./ruling { Ruling }
import ./studio/desk

pub view AnglesPanel() {
  <section class="angles">
    <h2>"Screen angles"</h2>
    <div class="segmented" role="group" aria-label="Screen angles">
      for ruling in Ruling.all {
        <button
          aria-pressed={playback.shown.ruling == ruling}
          on.click={desk.choose_ruling(ruling)}
        >
          {ruling.label}
        </button>
      }
    </div>
    <p class="hint">{about(playback.shown.ruling)}</p>
    <AngleReadings/>
    <Loupe/>
  </section>
}

table about(ruling: Ruling) -> Str {
  :hairline => "Screens that are almost in step make giant patterns at the lightest pluck."
  :fanned   => "A few degrees apart, the screens weave a plaid even when they lie still."
  :printers => "Printers set screens far apart, so that the patterns shrink to tiny rosettes."
}
