import ../handling { pin_a_drag }
import ../mesh { middle }
import ../point { point }

test "a pin isn't taken for another rig's that has its id and its place, but another pull" {
  var rig = Rig(), other = Rig()
  pin_a_drag(edit rig, :pull, :black, middle, point(540.0, 500.0))
  pin_a_drag(edit other, :pull, :black, middle, point(460.0, 500.0))
  expect pins_lost(rig, other) == 1 and pins_lost(rig, rig) == 0
}
