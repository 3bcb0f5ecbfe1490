// The last few hundred moments, to wind back through.
import ./snapshot { Snapshot }

// The shape of each ink's sheet, in the order of `Ink.all`.
pub data Still { sheets: List<Snapshot> }

// At about 27 KB for each, this is 11 MB.
pub const most_moments = 400

// A moment is kept if some rubber has moved this far since the last, so the long tail of a shiver
// doesn't crowd out its beginning.
const least_move = 0.75

// The oldest moment comes first.
pub type Reel { pub readonly moments: List<Frozen<Still>> }
  claim @moments.size <= most_moments

pub fn Reel.new() -> Reel { Reel { moments: [] } }

pub fn Reel.record(edit self, sheets: [Snapshot]) {
  if @moments.last() is some(last) and not has_moved(last.sheets, sheets) { return }
  if @moments.size == most_moments { _ = @moments.remove(0) }
  @moments.push(Frozen.of(Still { sheets }))
}

fn has_moved(before: [Snapshot], after: [Snapshot]) -> Bool {
  for i, sheet in after {
    if sheet.furthest_from(before[i]) >= least_move { return true }
  }

  false
}
