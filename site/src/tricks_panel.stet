// Things to try, and a way back to flat sheets.
import icons { Icon }
import ./studio/setups
import ./studio/undo
import ./trick { Trick }

// The page opens with a pluck, to show what it's for.
task greet {
  if not Window.matches_media("(prefers-reduced-motion: reduce)") { begin(:ripples) }
}

// Performs a trick, or with none just starts over. Both clear the table, so both can be undone.
action begin(trick: Trick?) {
  overlap if running

  cleared = if trick is some(chosen) { setups.perform(chosen) } else { setups.start_over() }
  await undo.offer_back(cleared, :pins_and_cling)
}

pub view TricksPanel() {
  <section class="tricks">
    <header>
      <h2>"Show me"</h2>
      <button class="ghost small" on.click={begin(none)}>
        <Icon name={icons.rotate_ccw}/>"Start over"
      </button>
    </header>
    <div class="choices">
      for trick in Trick.all { <button on.click={begin(trick)}>{trick.label}</button> }
    </div>
  </section>
}
