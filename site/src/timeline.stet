// The present, the moments before it, and which of them is on show.
import ./ink { Ink }
import ./reel { Reel, Retouch, Still, carries_on }
import ./snapshot { Snapshot }

// A visit to a position on the reel. `shown` is a copy of that moment, so it can be retouched.
// `left` is the present as it was last seen.
data Visit { position: Size, shown: Still, left: Still }

pub type Timeline { pub readonly present: Still, pub readonly reel: Reel, visit: Visit? }
  // Nothing that's done in the present or in the past rewrites the reel.
  claim every method { carries_on(old @reel.moments, @reel.moments) }
  // The reel stands still during a visit, since a full one would slide from under it.
  claim every method {
    if old @visit is not none and @visit is not none { identical(@reel, old @reel) }
  }

pub fn Timeline.new(take present: Still) -> Timeline {
  Timeline { present, reel: Reel(), visit: none }
}

// The positions run from the oldest moment to the present, which comes after the last on the reel.
pub fn Timeline.position(self) -> Size { @visit?.position else @reel.moments.size }

pub fn Timeline.shown(self) -> Still {
  if @visit is some(visit) { visit.shown } else { @present }
}

// Moves the present on by a frame. With `records`, the frame before is offered to the reel.
pub fn Timeline.advance(edit self, take sheets: List<Snapshot>, records: Bool) {
  if records and @visit is none { @reel.record(@present) }
  @present.sheets = sheets
}

// Changes the present at a stroke. If it was on show, it's kept as a moment.
pub fn Timeline.cut_to(edit self, take next: Still) {
  claim identical(@present, next) and identical(@visit, old @visit)
  claim if @visit is none and next != old @present { @reel.ends_with(old @present) }

  if @visit is none and next != @present { @reel.keep(@present) }
  @present = next
}

// Changes the picture on show and the present alike.
pub fn Timeline.retouch(edit self, change: Retouch) {
  claim is_retouched(old @present, @present, change)
  claim is_retouched((old self).shown(), @shown(), change)
  claim (@visit is none) == (old @visit is none)

  var next = @present
  next.retouch(change)
  @cut_to(next)
  if edit @visit is some(visit) { visit.shown.retouch(change) }
}

// Whether `after` has what was asked for, and is otherwise as `before` was.
spec fn is_retouched(before: Still, after: Still, change: Retouch) -> Bool {
  identical(after.sheets, before.sheets)
    and after.ruling == (if change is :rule(ruling) { ruling } else { before.ruling })
    and every ink: Ink {
      after.is_on_table(ink)
        == (change == :put_back(ink) or (before.is_on_table(ink) and change != :lift(ink)))
    }
}

pub fn Timeline.wind_to(edit self, wanted: Size) {
  claim identical(@present, old @present)
  claim if (old @reel).moments.get(wanted) is some(moment) {
    identical(Frozen.of(@shown()), moment) and @position() == wanted and identical(@reel, old @reel)
  } else {
    identical(@shown(), @present)
  }

  moment = @reel.moments.get(wanted) else return @return_to_present()
  @visit = Visit { position: wanted, shown: moment, left: @visit?.left else @present }
}

pub fn Timeline.return_to_present(edit self) {
  claim identical(@present, old @present) and identical(@shown(), @present) and @visit is none

  if @visit.take() is some(visit) and visit.left != @present { @reel.keep(visit.left) }
}
