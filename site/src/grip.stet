// How a hand or a pin holds a patch of rubber.
import ./mesh { Node, Shape }
import ./point { Point, point }

// How far a grip has been moved from where it took hold. The turn is clockwise, in radians.
pub data Pose { shift: Point = Point {}, turn: F64 = 0.0 }
pub Pose is vector

// A spring that draws one node along. `offset` is where the node was, from the grip's center.
pub data Tether { node: Node, offset: Point, stiffness: F64 }

// A grip is firm in the middle and fades to nothing at its reach, so it leaves no crease. Its
// tethers never change, so all the moments that have a pin can share them.
pub data Grip { center: Point, reach: F64, tethers: Frozen<List<Tether>>, pose: Pose = Pose {} }

pub fn Grip.new(shape: Shape, center: Point, reach: F64, firmness: F64) -> Grip {
  var tethers = List<Tether>()
  for node, position in shape.nodes {
    offset = position - center
    nearness = nearness_of(offset, reach)
    if nearness > 0.0 {
      tethers.push(Tether { node, offset, stiffness: firmness * nearness.powi(3) })
    }
  }

  Grip { center, reach, tethers: Frozen.of(tethers) }
}

fn nearness_of(offset: Point, reach: F64) -> F64 { 1.0 - offset.dot(offset) / (reach * reach) }

// Whether the tethers are like those that `new` makes with this firmness.
pub fn Grip.has_firmness(self, firmness: F64) -> Bool {
  var last_node = -1
  for tether in @tethers {
    nearness = nearness_of(tether.offset, @reach)
    is_true = nearness > 0.0 and tether.stiffness.is_near(firmness * nearness.powi(3), 1e-6)
    if not is_true or tether.node <= last_node { return false }
    last_node = tether.node
  }

  true
}

// A hand also steadies the rubber that it holds. Its drag is its stiffness times this many seconds.
const steadiness = 0.03

// Changes the speeds of the held nodes by what the grip's springs do in `seconds`.
pub fn Grip.tug(self, shape: Shape, edit speeds: [Point], seconds: F64) {
  center = @center + @pose.shift
  right = point(1.0, 0.0).turned(@pose.turn)
  down = point(-right.y, right.x)
  for tether in @tethers {
    target = center + right * tether.offset.x + down * tether.offset.y
    impulse = tether.stiffness * seconds

    // The drag is worked out from the new speed, which keeps any pile of grips stable.
    edit speed = speeds[tether.node]
    speed = (speed + (target - shape.nodes[tether.node]) * impulse) / (1.0 + impulse * steadiness)
  }
}
