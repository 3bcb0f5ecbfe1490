// A sheet's shape, packed small enough to keep hundreds of. It's rounded to far less than a pixel,
// which also means that a swing that's dying away ends, and ends exactly where it began.
import ./mesh { Node, Shape, node_count }
import ./point { point }

const steps_in_a_unit = 32.0

// This has the x and then the y of each node.
pub data Snapshot { steps: List<u16> } where steps.size == 2 * node_count

pub fn Snapshot.new(shape: Shape) -> Snapshot {
  claim every node, position in shape.nodes {
    result.steps[2 * node] == packed(position.x)
      and result.steps[2 * node + 1] == packed(position.y)
  }

  var steps = List.filled(2 * node_count, u16(0))
  for node, position in shape.nodes {
    steps[2 * node] = packed(position.x)
    steps[2 * node + 1] = packed(position.y)
  }

  Snapshot { steps }
}

fn packed(length: F64) -> u16 {
  u16((length * steps_in_a_unit + 0.5).to_int_clamped(0, 65_535))
}

pub fn Snapshot.shape(self) -> Shape {
  Shape {
    nodes: List.filled_by(node_count, node => {
      point(F64(@steps[2 * node]), F64(@steps[2 * node + 1])) / steps_in_a_unit
    }),
  }
}

// What's printed is where the rubber is, to a fiftieth of a unit.
pub proof fn a_snapshot_keeps_each_node(shape: Shape, node: Node) {
  claim if mesh.is_inset(shape.nodes[node], 0.0) {
    (Snapshot(shape).shape().nodes[node] - shape.nodes[node]).is_within(0.02)
  }
}

// The furthest that any node is from where it is in `other`, either across or down.
pub fn Snapshot.furthest_from(self, other: Snapshot) -> F64 {
  var furthest = 0
  for i, step in @steps { furthest = max(furthest, (Int(step) - other.steps[i]).abs()) }
  F64(furthest) / steps_in_a_unit
}

expect Snapshot(Shape.flat()).shape() == Shape.flat()
