// The clock, which ticks the rubber and shows each frame for as long as anything moves.
import ../playback
import ../sheet { tick }
import ./rubber

// A hidden tab gets no frames, so a longer gap than this counts as this many seconds.
const longest_frame = 0.1

const late_frame = 1.0 / 40.0

// Once nothing has been seen to move for this many seconds, the frames stop.
const idle_seconds = 0.4

internal var is_moving = false

// How long it is, in seconds, since anything moved or was given a reason to.
var quiet = 0.0

// How many of the frames have come late, since the sheets began to move.
var late_frames = 0

pub live is_hurried = @late_frames >= 5 and @is_moving and not playback.is_frozen

// Whatever is done to the sheets is done in the present, so it starts time again.
internal fn wake() {
  spec before = old playback.timeline
  claim not playback.is_frozen
  claim playback.timeline.owed() == before.last_seen()
    or playback.timeline.reel.ends_with(before.last_seen())
  claim if before.past_backing() is none { identical(playback.timeline.reel, before.reel) }

  playback.resume()
  stir()
}

// Sets the frames going, because something has disturbed the rubber.
internal fn stir() {
  playback.owe_present()
  @is_moving = true
  @quiet = 0.0
}

task animate {
  run while @is_moving and not playback.is_frozen

  var last_frame = await Window.next_frame(), unticked = 0.0
  while @quiet < idle_seconds {
    now = await Window.next_frame()
    seconds = min((now - last_frame) / 1000.0, longest_frame)
    last_frame = now
    if seconds > late_frame { @late_frames += 1 }
    unticked += seconds
    while unticked >= tick {
      rubber.step()
      unticked -= tick
    }

    seen = rubber.rig.snapshots()
    has_moved = seen != playback.timeline.present.still.sheets
    if has_moved { playback.advance(seen, now) }
    is_busy = has_moved or not rubber.rig.hands.is_empty() or not rubber.tears.is_empty()
    @quiet = if is_busy { 0.0 } else { @quiet + seconds }
  }

  @is_moving = false
  @late_frames = 0
}
