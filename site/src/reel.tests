import ./mesh
import ./point { point }
import ./rig { Rig }

pub fn shifted(by: F64) -> Still {
  var sheets = Rig().snapshots()
  sheets[1] = Snapshot(mesh.shape_of(home => home + point(0.0, by)))
  Still { sheets }
}

// The Cling setting is enough to tell one backing from another.
pub fn backing_at(stickiness: Stickiness) -> Frozen<Backing> {
  Frozen.of(Backing { layout: Rig().layout(), stickiness })
}

fn scene_of(still: Still) -> Scene { Scene { still, backing: backing_at(6) } }
pub fn stills_on(reel: Reel) -> List<Still> { reel.moments.map(moment => moment.still) }

test "a full reel forgets its oldest moment" {
  var reel = Reel()
  for by in 0..=most_moments { reel.keep(scene_of(shifted(F64(by)))) }
  expect reel.moments.size == 400
  expect stills_on(reel)[0] == shifted(1.0) and stills_on(reel)[399] == shifted(400.0)
}

test "a picture that's kept needn't have moved far, but isn't kept twice running" {
  var reel = Reel()
  for by in [0.0, 0.25, 0.25] { reel.keep(scene_of(shifted(by))) }
  expect stills_on(reel) == [shifted(0.0), shifted(0.25)]
}
