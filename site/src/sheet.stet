// One rubber sheet, which is stretched on a frame like a drumhead. It knows nothing of its dots.
import ./grip { Grip }
import ./mesh { Node, Place, Shape, node_count, nodes_across }
import ./point { Point }

// The rubber moves in steps of this many seconds.
pub const tick = 1.0 / 240.0

// With this tension, a plucked sheet swings about once a second, which is slow enough to follow the
// bands.
const tension = 3200.0

// Drag slows every swing, and viscosity smooths away the smallest ripples.
const drag = 2.5
const viscosity = 4.0

// A pin nails down the cell that it goes through, and its grip holds up the rubber round that.
pub data Pin { id: Int, place: Place, grip: Grip }

fn Pin.nails(self, node: Int) -> Bool {
  node - @place.corner is 0 | 1 or node - @place.corner - nodes_across is 0 | 1
}

fn fixed_nodes(pins: [Pin]) -> List<Bool> {
  List.filled_by(node_count, node => mesh.is_on_edge(node) or pins.any(pin => pin.nails(node)))
}

pub type Sheet {
  pub readonly shape: Shape,
  pub readonly pins: List<Pin>,
  speeds: List<Point>,
  is_fixed: List<Bool>,
}
  claim @speeds.size == node_count and @is_fixed.size == node_count
  claim every node in 0..node_count {
    @is_fixed[node] == (mesh.is_on_edge(node) or @pins.any(pin => pin.nails(node)))
  }
  claim every method except [add_pin, remove_pin] { pins_held(old self, self) }

pub fn Sheet.new() -> Sheet {
  Sheet {
    shape: Shape.flat(),
    pins: [],
    speeds: List.filled(node_count, Point {}),
    is_fixed: fixed_nodes([]),
  }
}

// Whether `after` has the same pins as `before`, with the rubber under each exactly where it was.
pub spec fn pins_held(before: Sheet, after: Sheet) -> Bool {
  identical(after.pins, before.pins) and every pin in before.pins {
    identical(after.shape.position_of(pin.place), before.shape.position_of(pin.place))
  }
}

pub fn Sheet.add_pin(edit self, take pin: Pin) {
  claim identical(@pins, old @pins + [pin]) and identical(@shape, old @shape)

  @pins.push(pin)
  @is_fixed = fixed_nodes(@pins)
}

pub fn Sheet.remove_pin(edit self, id: Int) {
  claim identical(@pins, (old @pins).filter(pin => pin.id != id)) and identical(@shape, old @shape)

  @pins.retain(pin => pin.id != id)
  @is_fixed = fixed_nodes(@pins)
}

// Lets a hand's grip pull on the sheet for one tick.
pub fn Sheet.feel(edit self, grip: Grip) { grip.tug(@shape, edit @speeds, tick) }

// Moves the rubber on by one tick.
pub fn Sheet.swing(edit self) {
  for pin in @pins { pin.grip.tug(@shape, edit @speeds, tick) }
  pull_together(@shape.nodes, edit @speeds)
  for node in 0..node_count {
    if @is_fixed[node] {
      @speeds[node] = Point {}
    } else {
      @shape.nodes[node] = (@shape.nodes[node] + @speeds[node] * tick).clamped(0.0, mesh.side)
    }
  }
}

// Each node is drawn toward its four neighbors.
fn pull_together(nodes: [Point], edit speeds: [Point]) {
  for row in 1..nodes_across - 1 {
    for node in row * nodes_across + 1..(row + 1) * nodes_across - 1 {
      force = toward_neighbors(nodes, node) * tension + toward_neighbors(speeds, node) * viscosity
      speeds[node] = speeds[node] * (1.0 - drag * tick) + force * tick
    }
  }
}

fn toward_neighbors(values: [Point], node: Int) -> Point {
  values[node - 1]
    + values[node + 1]
    + values[node - nodes_across]
    + values[node + nodes_across]
    - values[node] * 4.0
}

// How far a place moves for a push of 1. It's less beside a pin or the frame.
pub fn Sheet.give_at(self, place: Place) -> F64 {
  (left, up, below) = (1.0 - place.right, 1.0 - place.down, place.corner + nodes_across)
  @give_of(place.corner, left * up)
    + @give_of(place.corner + 1, place.right * up)
    + @give_of(below, left * place.down)
    + @give_of(below + 1, place.right * place.down)
}

fn Sheet.give_of(self, node: Node, share: F64) -> F64 {
  if @is_fixed[node] { 0.0 } else { share * share }
}

// Moves the rubber at one place within this tick, as another sheet that clings to it does.
pub fn Sheet.push(edit self, place: Place, push: Point) {
  (left, up, below) = (1.0 - place.right, 1.0 - place.down, place.corner + nodes_across)
  @push_node(place.corner, push, left * up)
  @push_node(place.corner + 1, push, place.right * up)
  @push_node(below, push, left * place.down)
  @push_node(below + 1, push, place.right * place.down)
}

fn Sheet.push_node(edit self, node: Node, push: Point, share: F64) {
  if share == 0.0 or @is_fixed[node] { return }
  @shape.nodes[node] = (@shape.nodes[node] + push * share).clamped(0.0, mesh.side)
  @speeds[node] += push * (share / tick)
}
