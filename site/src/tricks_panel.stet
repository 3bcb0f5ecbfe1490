// Things to try, and a way back to flat sheets.
import icons { Icon }
import widgets/toasts
import ./studio { Setup }
import ./trick { Trick }

// The page opens with a pluck, to show what it's for.
task greet {
  if not Window.matches_media("(prefers-reduced-motion: reduce)") { begin(:ripples) }
}

// Performs a trick, or with none just starts over. Both clear the table, so both can be undone.
action begin(trick: Trick?) {
  overlap if running

  cleared = if trick is some(chosen) { studio.perform(chosen) } else { studio.start_over() }
  await offer_back(cleared)
}

table Offer | label: Str | notice: Str {
  undo      | "Undo"     | "The pins and cling were cleared."
  redo      | "Redo"     | "Undo cleared your newer pins and cling."
}

// Bringing work back clears whatever was made meanwhile, so that's offered back in its turn.
fn offer_back(take cleared: Setup) {
  var offer = Offer.undo
  while cleared.has_work() {
    if not await toasts.show_with_button(offer.notice, offer.label) { return }
    cleared = studio.swap_in(cleared)
    offer = if offer == :undo { :redo } else { :undo }
  }
}

pub view TricksPanel() {
  <section class="tricks">
    <header>
      <h2>"Show me"</h2>
      <button class="ghost small" on.click={begin(none)}>
        <Icon name={icons.rotate_ccw}/>"Start over"
      </button>
    </header>
    <div class="choices">
      for trick in Trick.all { <button on.click={begin(trick)}>{trick.label}</button> }
    </div>
  </section>
}
