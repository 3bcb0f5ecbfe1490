import ./mesh
import ./point { point }

fn shifted(by: F64) -> List<Snapshot> {
  [Snapshot(mesh.Shape.flat()), Snapshot(mesh.shape_of(home => home + point(0.0, by)))]
}

test "a creeping sheet is recorded each time that it has gone far enough" {
  var reel = Reel()
  for by in [0.0, 0.25, 0.5, 0.75, 1.0, 1.25, 0.0] { reel.record(shifted(by)) }
  expect reel.moments.map(moment => moment.sheets) == [shifted(0.0), shifted(0.75), shifted(0.0)]
}

test "a full reel forgets its oldest moment" {
  var reel = Reel()
  for by in 0..=most_moments { reel.record(shifted(F64(by))) }
  expect reel.moments.size == 400
  expect reel.moments[0].sheets == shifted(1.0) and reel.moments[399].sheets == shifted(400.0)
}
