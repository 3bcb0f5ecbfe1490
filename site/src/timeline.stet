// The present, the moments before it, and which of them is on show.
//
// Only this file makes a picture a moment, and it does so as the print moves on from that picture.
//
// - It's kept if the print is changed at a stroke, as by Start over, other angles or an eye.
// - It's kept if it's *owed*, however little the next frame moves. A picture is owed once it has
//   settled, time has been frozen on it, or anything has disturbed the rubber behind it.
// - Any other frame is kept only as a *sample* of a movement, if it's been long enough since the
//   last that was considered, and it isn't much like the last moment.
//
// The same picture is never kept twice running, and nothing is kept while the past is on show. If
// the present is changed meanwhile, it's kept as it was last seen, once the visit ends.
import ./ink { Ink }
import ./reel { Backing, Reel, Retouch, Scene, Still, carries_on }
import ./snapshot { Snapshot }

// A print that stays this long has settled. It's well under a second, since a slow device shows a
// frame for longer than the frames' times say.
const settled_ms = 500.0

// Sampling every frame of a fast screen would fill the reel in a few seconds.
const sample_gap_ms = 30.0

// A sample needs some rubber to be this far from where it is in the last moment, so the long tail
// of a shiver doesn't crowd out its beginning.
const sample_move = 0.75

// A visit to a position on the reel. `shown` is a copy of that moment, so it can be retouched.
// `left` is the present as it was last seen.
data Visit { position: Size, shown: Scene, left: Scene }

// Each method that can bring a new picture on show is given what's behind the print `now`.
pub type Timeline {
  pub readonly present: Scene,
  pub readonly reel: Reel,
  visit: Visit?,

  // Whether the next frame has to keep the picture that it replaces, however little that has moved.
  pub readonly is_owed: Bool = false,

  // The times of the last frame that moved the print, and the last that was considered as a sample.
  pub readonly moved_at: F64 = 0.0,
  sampled_at: F64 = -sample_gap_ms,
}
  // A picture that was owed to the reel is still to be kept, or else it has just become a moment.
  claim every method {
    if (old self).owed() is some(still) { @owed() == still or @reel.ends_with(still) }
  }
  // Nothing that's done in the present or in the past rewrites the reel.
  claim every method { carries_on(old @reel.moments, @reel.moments) }
  // The reel stands still during a visit, since a full one would slide from under it.
  claim every method {
    if old @visit is not none and @visit is not none { identical(@reel, old @reel) }
  }

pub fn Timeline.new(take present: Scene) -> Timeline {
  Timeline { present, reel: Reel(), visit: none }
}

// The positions run from the oldest moment to the present, which comes after the last on the reel.
pub fn Timeline.position(self) -> Size { @visit?.position else @reel.moments.size }

pub fn Timeline.shown(self) -> Still {
  if @visit is some(visit) { visit.shown.still } else { @present.still }
}

// What was behind the moment that has been wound back to, if one has.
pub fn Timeline.past_backing(self) -> Frozen<Backing>? { @visit?.shown.backing }

// The present as it was when it was last on show.
pub spec fn Timeline.last_seen(self) -> Still { @visit?.left.still else @present.still }

// That picture, if it's to be kept once the print moves on.
pub spec fn Timeline.owed(self) -> Still? {
  if @is_owed { @last_seen() } else { none }
}

// This is for a freeze, and for whatever disturbs the rubber, since a print can look still while
// some rubber creeps unseen.
pub fn Timeline.owe_present(edit self) {
  // That adds no moment by itself.
  claim identical(self, Timeline { ..old self, is_owed: true })

  @is_owed = true
}

// Moves the present on by a frame. `time` is that frame's, in milliseconds.
pub fn Timeline.advance(edit self, take sheets: List<Snapshot>, now: Frozen<Backing>, time: F64) {
  claim identical(@present.still.sheets, sheets) and identical(@present.backing, now)

  if @present.still.is_moved_by(sheets) {
    if time - @moved_at >= settled_ms { @is_owed = true }
    @moved_at = time
  }

  is_due = time - @sampled_at >= sample_gap_ms
  if is_due { @sampled_at = time }
  if @visit is none {
    if @is_owed or (is_due and not is_much_like_the_last(@reel, @present.still)) {
      @reel.keep(@present)
    }

    @is_owed = false
  }

  @present.still.sheets = sheets
  @present.backing = now
}

fn is_much_like_the_last(reel: Reel, still: Still) -> Bool {
  last = reel.moments.last() else return false
  for i, sheet in still.sheets {
    if sheet.furthest_from(last.still.sheets[i]) >= sample_move { return false }
  }

  last.still.ruling == still.ruling and last.still.lifted == still.lifted
}

// Changes the present at a stroke. If it was on show, it's kept as a moment.
pub fn Timeline.cut_to(edit self, take next: Still, now: Frozen<Backing>) {
  spec is_new = (old next) != old @present.still
  claim identical(@present.still, next) and identical(@visit, old @visit)
  claim identical(@present.backing, if is_new { now } else { old @present.backing })
  claim if @visit is none and is_new { @reel.ends_with(old @present.still) }

  if next != @present.still {
    if @visit is none { @reel.keep(@present) }
    @present.backing = now
  }

  @present.still = next
}

// Changes the picture on show and the present alike.
pub fn Timeline.retouch(edit self, change: Retouch, now: Frozen<Backing>) {
  claim is_retouched(old @present.still, @present.still, change)
  claim is_retouched((old self).shown(), @shown(), change)
  claim (@visit is none) == (old @visit is none)
  claim identical(@past_backing(), (old self).past_backing())

  var next = @present.still
  next.retouch(change)
  @cut_to(next, now)
  if edit @visit is some(visit) { visit.shown.still.retouch(change) }
}

// Whether `after` has what was asked for, and is otherwise as `before` was.
spec fn is_retouched(before: Still, after: Still, change: Retouch) -> Bool {
  identical(after.sheets, before.sheets)
    and after.ruling == (if change is :rule(ruling) { ruling } else { before.ruling })
    and every ink: Ink {
      after.is_on_table(ink)
        == (change == :put_back(ink) or (before.is_on_table(ink) and change != :lift(ink)))
    }
}

pub fn Timeline.wind_to(edit self, wanted: Size, now: Frozen<Backing>) {
  claim identical(@present.still, old @present.still)
  claim if (old @reel).moments.get(wanted) is some(moment) {
    identical(@shown(), moment.still)
      and identical(@past_backing(), some(moment.backing))
      and @position() == wanted
      and identical(@reel, old @reel)
      and identical(@present, old @present)
  } else {
    identical(@shown(), @present.still) and @past_backing() is none
  }

  moment = @reel.moments.get(wanted) else return @return_to_present(now)
  @visit = Visit { position: wanted, shown: moment, left: @visit?.left else @present }
}

pub fn Timeline.return_to_present(edit self, now: Frozen<Backing>) {
  claim identical(@present.still, old @present.still) and identical(@shown(), @present.still)
  claim @visit is none

  visit = @visit.take() else return
  if visit.left.still == @present.still {
    @present.backing = visit.left.backing
  } else {
    // The present was changed out of sight, so this is when it first appears.
    @reel.keep(visit.left)
    @present.backing = now
  }
}
