// Putting the table aside, for Undo or for the shelf, and all that changes it at a stroke.
import ../ink { Ink }
import ../opening
import ../playback
import ../reel { Still }
import ../rig { Rig, is_smoothed }
import ../ruling { Ruling }
import ../stack { Stack }
import ../study { Study, Work }
import ../thumb { Stickiness }
import ../trick { Trick }
import ./clock
import ./desk
import ./pointers
import ./rubber

// Everything that starting over replaces.
pub data Setup {
  rig: Rig,
  stack: Stack = Stack(),
  ruling: Ruling = :hairline,
  ink: Ink = :black,
  stickiness: Stickiness = desk.usual_stickiness,
  is_touched: Bool = false,
}

pub fn Setup.has_work(self) -> Bool { @rig.pin_count() > 0 or not @rig.bonds.all.is_empty() }

fn setup() -> Setup {
  claim identical(result.rig.sheets, (old rubber.rig).sheets)
    and identical(result.rig.bonds, (old rubber.rig).bonds)
  claim identical(result.stack, desk.stack) and result.ruling == desk.ruling
  claim result.ink == desk.ink and result.stickiness == desk.stickiness
  claim result.is_touched == pointers.is_touched

  // No pointer would ever let go of a hand that was brought back, so the copy's are all let go.
  var kept = rubber.rig
  for stroke in pointers.strokes() { stroke.cancel(edit kept) }

  Setup {
    rig: kept,
    stack: desk.stack,
    ruling: desk.ruling,
    ink: desk.ink,
    stickiness: desk.stickiness,
    is_touched: pointers.is_touched,
  }
}

fn restore(setup: Setup) {
  claim identical(rubber.rig, setup.rig)
    and identical(desk.stack, setup.stack)
    and desk.ruling == setup.ruling
  claim desk.ink == setup.ink
    and desk.stickiness == setup.stickiness
    and pointers.is_touched == setup.is_touched

  pointers.start_afresh(setup.is_touched)
  rubber.restore(setup.rig)
  desk.restore(setup.stack, setup.ruling, setup.ink, setup.stickiness)
  cut_to_the_table()
}

// Shows a change that was made at a stroke, and keeps the picture before it as a moment.
fn cut_to_the_table() {
  spec seen = (old playback.timeline).last_seen()
  claim playback.timeline.owed() == seen or playback.timeline.reel.ends_with(seen)
  claim not playback.is_frozen

  // Only the picture changes.
  claim identical(rubber.rig, old rubber.rig) and identical(desk.stack, old desk.stack)
  claim desk.ruling == old desk.ruling and desk.ink == old desk.ink and desk.tool == old desk.tool
  claim desk.leaves_pins == old desk.leaves_pins and desk.stickiness == old desk.stickiness
  claim pointers.is_touched == old pointers.is_touched

  // This comes before waking, so that a present that was changed out of sight isn't kept.
  playback.cut_to(Still {
    sheets: rubber.rig.snapshots(),
    ruling: desk.ruling,
    lifted: desk.stack.lifted,
  })

  clock.wake()
}

// Puts a setup on the table, and returns the one that was there.
pub fn swap_in(next: Setup) -> Setup {
  claim any setup() returned cleared { identical(cleared, result) }
  claim before restore(restored) { setup returned _ and identical(restored, next) }
  claim setup.calls.size == 1 and restore.calls.size == 1

  cleared = setup()
  restore(next)
  cleared
}

pub fn start_over() -> Setup {
  swap_in(Setup { rig: Rig(), ruling: desk.ruling, ink: desk.ink, stickiness: desk.stickiness })
}

pub fn perform(trick: Trick) -> Setup { swap_in(Setup { rig: trick.set_up() }) }

// Returns the table as it was, with all its pins still in it.
pub fn remove_all_pins() -> Setup {
  claim any setup() returned kept { identical(kept, result) }
  claim identical(result.rig.sheets, (old rubber.rig).sheets)
    and identical(rubber.rig.bonds, (old rubber.rig).bonds)

  pinned = setup()
  rubber.remove_all_pins()
  clock.wake()
  pinned
}

// Smooths the sheet in hand, if there is one, and returns the table as it was.
pub fn smooth() -> Setup {
  // The table is put aside first, with every pin still in it.
  claim any setup() returned kept { identical(kept, result) }
  claim identical(result.rig.sheets, (old rubber.rig).sheets)
    and identical(result.rig.bonds, (old rubber.rig).bonds)
  claim identical(result.stack, desk.stack) and result.ruling == desk.ruling
  claim result.ink == desk.ink and result.stickiness == desk.stickiness

  spec is_at_rest = not (old clock.is_moving)
    and (old rubber.rig).hands.is_empty()
    and (old rubber.rig).sheets[Int(old desk.ink)].pins.is_empty()
  claim if (old desk.stack).is_on_table(old desk.ink) and not is_at_rest {
    is_smoothed(old rubber.rig, rubber.rig, old desk.ink)
  } else {
    identical(rubber.rig, old rubber.rig)
  }

  // The picture before is a moment, or will be once the print moves on.
  spec seen = (old playback.timeline).last_seen()
  claim if (old desk.stack).is_on_table(old desk.ink) and not is_at_rest {
    playback.timeline.owed() == seen or playback.timeline.reel.ends_with(seen)
  }

  claim playback.is_frozen == (old playback.is_frozen and not desk.stack.is_on_table(desk.ink))
  claim identical(desk.stack, old desk.stack)
    and desk.ruling == old desk.ruling
    and desk.ink == old desk.ink
  claim desk.tool == old desk.tool
    and desk.leaves_pins == old desk.leaves_pins
    and desk.stickiness == old desk.stickiness

  before = setup()
  if not desk.has_a_sheet_in_hand { return before }

  // Rubber at rest is as flat as it will lie, and stirring it could only change a rounding.
  if not clock.is_moving
      and rubber.rig.hands.is_empty()
      and rubber.rig.sheets[Int(desk.ink)].pins.is_empty() {
    playback.resume()
    return before
  }

  pointers.forget_those_on(desk.ink)
  rubber.smooth(desk.ink)
  cut_to_the_table()
  before
}

// A moment that's wound back to has its own backing, and is stacked as the present is.
pub fn work_on_show() -> Work {
  claim if playback.timeline.past_backing() is some(past) {
    identical(result.layout, past.layout) and result.stickiness == past.stickiness
  } else {
    result.stickiness == desk.stickiness
      and any Rig.layout(laid) returned layout {
        identical(laid, rubber.rig) and identical(layout, result.layout)
      }
  }

  claim result.ruling == playback.timeline.shown().ruling
    and identical(result.stack.lifted, playback.timeline.shown().lifted)
    and result.stack.order == desk.stack.order
  claim if result.stack.is_on_table(desk.ink) { result.ink == desk.ink }

  behind = playback.timeline.past_backing() else rubber.backing()
  stacked = desk.stack.with_lifted(playback.shown.lifted)
  Work {
    layout: behind.layout,
    stickiness: behind.stickiness,
    ruling: playback.shown.ruling,
    stack: stacked,
    ink: stacked.in_hand(desk.ink),
  }
}

// Puts a study on the table with time frozen, and returns the setup that was there.
pub fn open(chosen: Study) -> Setup {
  claim opening.is_laid_out_as(rubber.rig, chosen.work.layout)
    and desk.stickiness == chosen.work.stickiness
  claim identical(desk.stack, chosen.work.stack)
    and desk.ruling == chosen.work.ruling
    and desk.ink == chosen.work.ink
  claim playback.is_frozen and pointers.is_touched
  claim any swap_in(_) returned replaced { identical(replaced, result) }

  work = chosen.work
  cleared = swap_in(Setup {
    rig: opening.laid_out(work.layout, thumb.cling_for(work.stickiness)),
    stack: work.stack,
    ruling: work.ruling,
    ink: work.ink,
    stickiness: work.stickiness,
    is_touched: true,
  })

  playback.freeze()
  cleared
}
