// Which moment is on show: the present, or one that has been frozen or wound back to.
import ./reel { Reel }
import ./rig { Rig }
import ./snapshot { Snapshot }

pub var present = Rig().snapshots()
pub var is_frozen = false
var reel = Reel()

// This is a position on the reel, which isn't added to while it's set.
var wound_to: Size? = none

// The positions run from the oldest moment to the present, which comes after the last on the reel.
pub live last_position = @reel.moments.size
pub live position = @wound_to else @last_position

pub live sheets = if @reel.moments.get(@position) is some(moment) {
  moment.sheets
} else {
  @present
}

// Recording every frame of a fast screen would fill the reel in a few seconds.
const least_gap_ms = 30.0
var recorded_at = -least_gap_ms

// `now` is a frame's time, in milliseconds.
pub fn advance(take next: List<Snapshot>, now: F64) {
  if now - @recorded_at >= least_gap_ms {
    @reel.record(@present)
    @recorded_at = now
  }

  @present = next
}

pub fn freeze() { @is_frozen = true }

pub fn wind_to(wanted: Int) {
  freeze()
  @wound_to = wanted.clamp(0, @last_position)
}

pub fn resume() {
  @is_frozen = false
  @wound_to = none
}

pub fn toggle() {
  if @is_frozen { resume() } else { freeze() }
}
