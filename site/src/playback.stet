// Which moment is on show: the present, or one that has been frozen or wound back to.
import ./reel { Backing, Retouch, Scene, Still }
import ./rig { Rig }
import ./snapshot { Snapshot }
import ./studio/desk
import ./studio/rubber
import ./timeline { Timeline }

pub var timeline = Timeline(Scene {
  still: Still { sheets: Rig().snapshots() },
  backing: Frozen.of(Backing { layout: Rig().layout(), stickiness: desk.usual_stickiness }),
})

pub var is_frozen = false

tested claim if @is_frozen { @timeline.is_owed }

pub live last_position = @timeline.reel.moments.size
pub live position = @timeline.position()

// Whatever pictures the sheets, or says what they're like, goes by this.
pub live shown = @timeline.shown()

// `now` is a frame's time, in milliseconds.
pub fn advance(take next: List<Snapshot>, now: F64) {
  // A print that has stayed for a second is a moment as soon as it moves.
  spec before = old @timeline
  claim if now - before.moved_at >= 1000.0
      and before.past_backing() is none
      and before.present.still.is_moved_by(old next) {
    @timeline.reel.ends_with(before.present.still)
  }

  @timeline.advance(next, rubber.backing(), now)
}

pub fn cut_to(take next: Still) {
  // The picture that was last seen has become a moment, or else is still the one last seen.
  spec seen = (old @timeline).last_seen()
  claim @timeline.last_seen() == seen
    or (@timeline.past_backing() is none and @timeline.reel.ends_with(seen))

  @timeline.cut_to(next, rubber.backing())
}

pub fn retouch(change: Retouch) { @timeline.retouch(change, rubber.backing()) }
pub fn owe_present() { @timeline.owe_present() }

pub fn freeze() {
  claim @is_frozen and @timeline.owed() == (old @timeline).last_seen()
  claim identical(@timeline.reel, (old @timeline).reel)

  @is_frozen = true
  owe_present()
}

pub fn wind_to(wanted: Int) {
  freeze()
  @timeline.wind_to(wanted.clamp(0, @last_position), rubber.backing())
}

pub fn resume() {
  claim not @is_frozen

  @is_frozen = false
  @timeline.return_to_present(rubber.backing())
}

pub fn toggle() {
  if @is_frozen { resume() } else { freeze() }
}
