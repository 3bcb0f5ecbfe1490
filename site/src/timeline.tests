import ./reel { backing_at, shifted, stills_on }
import ./rig { Rig }
import ./thumb { Stickiness }

fn flat() -> Still { Still { sheets: Rig().snapshots() } }
fn begun() -> Timeline { Timeline(Scene { still: flat(), backing: backing_at(1) }) }

// The Cling setting behind each moment, and then the present.
fn settings_on(timeline: Timeline) -> List<Stickiness> {
  timeline.reel.moments.map(it => it.backing.stickiness) + [timeline.present.backing.stickiness]
}

test "a picture keeps what was behind it when it first appeared" {
  var timeline = begun()
  timeline.cut_to(flat(), backing_at(2))
  timeline.retouch(:put_back(:cyan), backing_at(3))
  timeline.retouch(:lift(:cyan), backing_at(4))
  timeline.return_to_present(backing_at(5))
  timeline.retouch(:rule(:fanned), backing_at(6))
  expect settings_on(timeline) == [1, 4, 6]
}

test "a moment that's retouched keeps its backing, and the present gets its own as it appears" {
  var timeline = begun()
  timeline.retouch(:lift(:cyan), backing_at(2))
  expect timeline.past_backing() is none
  timeline.wind_to(0, backing_at(3))
  timeline.retouch(:rule(:fanned), backing_at(4))
  expect timeline.past_backing()?.stickiness == 1
  timeline.return_to_present(backing_at(5))
  expect settings_on(timeline) == [1, 2, 5]
}

test "a present that's changed out of sight and changed back is the same picture" {
  var timeline = begun()
  timeline.retouch(:lift(:cyan), backing_at(2))
  timeline.wind_to(0, backing_at(3))
  timeline.retouch(:rule(:fanned), backing_at(4))
  timeline.retouch(:rule(:hairline), backing_at(5))
  timeline.wind_to(1, backing_at(6))
  expect settings_on(timeline) == [1, 2]
}

test "a picture that's owed is kept by the next frame, however slight, and the frame after isn't" {
  var timeline = Timeline(Scene { still: shifted(0.0), backing: backing_at(1) })
  timeline.advance(shifted(0.1).sheets, backing_at(2), 100.0)
  timeline.owe_present()
  expect settings_on(timeline) == [1, 2]
  timeline.advance(shifted(0.2).sheets, backing_at(3), each(110.0, 200.0))
  timeline.advance(shifted(0.3).sheets, backing_at(4), 300.0)
  expect settings_on(timeline) == [1, 2, 4]
}

// Shows a frame every `gap` milliseconds, with one sheet shifted by each of these in turn.
fn play(edit timeline: Timeline, shifts: [F64], gap: F64 = 100.0) {
  for i, by in shifts {
    timeline.advance(shifted(by).sheets, backing_at(6), F64(i + 1) * gap)
  }
}

test "a creeping sheet is recorded each time that it has gone far enough" {
  var timeline = begun()
  play(edit timeline, [0.25, 0.5, 0.75, 1.0, 1.25, 0.0, 0.25])
  expect stills_on(timeline.reel) == [shifted(0.0), shifted(0.75), shifted(0.0)]
}

test "a fast screen's frames are sampled no oftener than every 30 ms" {
  var timeline = begun()
  play(edit timeline, [1.0, 2.0, 3.0, 4.0, 5.0, 6.0, 7.0], gap: 10.0)
  expect stills_on(timeline.reel) == [shifted(0.0), shifted(3.0), shifted(6.0)]
}

test "a picture that has stayed for half a second is kept, however slight the next frame" {
  var timeline = begun()
  (gap, kept) = each((499.0, 1), (500.0, 2))
  play(edit timeline, [0.25, 0.5], gap: gap)
  expect stills_on(timeline.reel) == [shifted(0.0), shifted(0.25)][..kept]
}

test "the same shapes are recorded again if they have other angles or lifted sheets" {
  var timeline = begun()
  timeline.retouch(each(Retouch.rule(:fanned), Retouch.lift(:cyan)), backing_at(6))
  retouched = timeline.present.still
  play(edit timeline, [0.0, 0.0])
  expect stills_on(timeline.reel) == [shifted(0.0), retouched]
}
