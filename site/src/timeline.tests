import ./reel { backing_at, shifted }
import ./rig { Rig }
import ./thumb { Stickiness }

fn flat() -> Still { Still { sheets: Rig().snapshots() } }
fn begun() -> Timeline { Timeline(Scene { still: flat(), backing: backing_at(1) }) }

// The Cling setting behind each moment, and then the present.
fn settings_on(timeline: Timeline) -> List<Stickiness> {
  timeline.reel.moments.map(it => it.backing.stickiness) + [timeline.present.backing.stickiness]
}

test "a picture keeps what was behind it when it first appeared" {
  var timeline = begun()
  timeline.cut_to(flat(), backing_at(2))
  timeline.retouch(:put_back(:cyan), backing_at(3))
  timeline.retouch(:lift(:cyan), backing_at(4))
  timeline.return_to_present(backing_at(5))
  timeline.retouch(:rule(:fanned), backing_at(6))
  expect settings_on(timeline) == [1, 4, 6]
}

test "a moment that's retouched keeps its backing, and the present gets its own as it appears" {
  var timeline = begun()
  timeline.retouch(:lift(:cyan), backing_at(2))
  expect timeline.past_backing() is none
  timeline.wind_to(0, backing_at(3))
  timeline.retouch(:rule(:fanned), backing_at(4))
  expect timeline.past_backing()?.stickiness == 1
  timeline.return_to_present(backing_at(5))
  expect settings_on(timeline) == [1, 2, 5]
}

test "a present that's changed out of sight and changed back is the same picture" {
  var timeline = begun()
  timeline.retouch(:lift(:cyan), backing_at(2))
  timeline.wind_to(0, backing_at(3))
  timeline.retouch(:rule(:fanned), backing_at(4))
  timeline.retouch(:rule(:hairline), backing_at(5))
  timeline.wind_to(1, backing_at(6))
  expect settings_on(timeline) == [1, 2]
}

test "a picture that's owed is kept by the next frame, however slight, and the frame after isn't" {
  var timeline = Timeline(Scene { still: shifted(0.0), backing: backing_at(1) })
  timeline.advance(shifted(0.1).sheets, backing_at(2), true)
  timeline.owe_present()
  expect settings_on(timeline) == [1, 2]
  timeline.advance(shifted(0.2).sheets, backing_at(3), each(true, false))
  timeline.advance(shifted(0.3).sheets, backing_at(4), true)
  expect settings_on(timeline) == [1, 2, 4]
}
