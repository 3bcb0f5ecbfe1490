// Which moment is on show: the present, or one that has been frozen or wound back to.
import ./reel { Backing, Retouch, Scene, Still }
import ./rig { Rig }
import ./snapshot { Snapshot }
import ./studio
import ./timeline { Timeline }

pub var timeline = Timeline(Scene {
  still: Still { sheets: Rig().snapshots() },
  backing: Frozen.of(Backing { layout: Rig().layout(), stickiness: studio.usual_stickiness }),
})

pub var is_frozen = false

tested claim if @is_frozen { @timeline.is_owed }

pub live last_position = @timeline.reel.moments.size
pub live position = @timeline.position()

// Whatever pictures the sheets, or says what they're like, goes by this.
pub live shown = @timeline.shown()

// Recording every frame of a fast screen would fill the reel in a few seconds.
const least_gap_ms = 30.0
var recorded_at = -least_gap_ms

// A print that stays this long has settled. It's well under a second, since a slow device shows a
// frame for longer than the frames' times say.
const settled_ms = 500.0
var moved_at = 0.0

// `now` is a frame's time, in milliseconds.
pub fn advance(take next: List<Snapshot>, now: F64) {
  // A print that has stayed for a second is a moment as soon as it moves.
  spec before = old @timeline
  claim if now - old @moved_at >= 1000.0
      and before.past_backing() is none
      and before.present.still.is_moved_by(old next) {
    @timeline.reel.ends_with(before.present.still)
  }

  if @timeline.present.still.is_moved_by(next) {
    if now - @moved_at >= settled_ms { owe_present() }
    @moved_at = now
  }

  records = now - @recorded_at >= least_gap_ms
  if records { @recorded_at = now }
  @timeline.advance(next, studio.backing(), records)
}

pub fn cut_to(take next: Still) { @timeline.cut_to(next, studio.backing()) }
pub fn retouch(change: Retouch) { @timeline.retouch(change, studio.backing()) }

// Makes sure that the present's picture is a moment, once the print moves on from it.
pub fn owe_present() { @timeline.owe_present() }

pub fn freeze() {
  claim @is_frozen and @timeline.owed() == (old @timeline).last_seen()
  claim identical(@timeline.reel, (old @timeline).reel)

  @is_frozen = true
  owe_present()
}

pub fn wind_to(wanted: Int) {
  freeze()
  @timeline.wind_to(wanted.clamp(0, @last_position), studio.backing())
}

pub fn resume() {
  @is_frozen = false
  @timeline.return_to_present(studio.backing())
}

pub fn toggle() {
  if @is_frozen { resume() } else { freeze() }
}
