// One rubber sheet, which is stretched on a frame like a drumhead. It knows nothing of its dots.
import ./grip { Grip }
import ./mesh { Node, Place, Shape, node_count, nodes_across }
import ./point { Point }
import ./rounding { Part }

// The rubber moves in steps of this many seconds.
pub const tick = 1.0 / 240.0

// With this tension, a plucked sheet swings about once a second, which is slow enough to follow the
// bands.
const tension = 3200.0

// Drag slows every swing, and viscosity smooths away the smallest ripples.
const drag = 2.5
const viscosity = 4.0

// A pin nails down the cell that it goes through, and its grip holds up the rubber round that.
pub data Pin { id: Int, place: Place, grip: Grip }

fn Pin.nails(self, node: Int) -> Bool {
  node - @place.corner is 0 | 1 or node - @place.corner - nodes_across is 0 | 1
}

fn fixed_nodes(pins: [Pin]) -> List<Bool> {
  List.filled_by(node_count, node => mesh.is_on_edge(node) or pins.any(pin => pin.nails(node)))
}

pub type Sheet {
  pub readonly shape: Shape,
  pub readonly pins: List<Pin>,
  speeds: List<Point>,
  is_fixed: List<Bool>,
}
  claim @speeds.size == node_count and @is_fixed.size == node_count
  claim every node in 0..node_count {
    @is_fixed[node] == (mesh.is_on_edge(node) or @pins.any(pin => pin.nails(node)))
  }
  // The edges stay on the frame, and no rubber is ever outside it.
  claim every node in 0..node_count {
    if mesh.is_on_edge(node) { identical(@shape.nodes[node], mesh.home_of(node)) }
  }
  claim every at in @shape.nodes { not is_outside_frame(at) }
  // The frame never crushes dots flat: rubber keeps an eighth of its distance from each edge.
  claim every node, at in @shape.nodes { not is_crushed(mesh.home_of(node), at) }
  claim every method except [add_pin, remove_pin] { pins_held(old self, self) }

spec fn is_outside_frame(at: Point) -> Bool {
  at.x < 0.0 or at.x > mesh.side or at.y < 0.0 or at.y > mesh.side
}

spec fn is_crushed(home: Point, at: Point) -> Bool {
  at.x < home.x / 8.0
    or at.y < home.y / 8.0
    or at.x > mesh.side - (mesh.side - home.x) / 8.0
    or at.y > mesh.side - (mesh.side - home.y) / 8.0
}

pub fn Sheet.new() -> Sheet {
  Sheet {
    shape: Shape.flat(),
    pins: [],
    speeds: List.filled(node_count, Point {}),
    is_fixed: fixed_nodes([]),
  }
}

// A sheet that has been stretched to a shape, and has no pins.
pub fn Sheet.stretched_to(shape: Shape) -> Sheet {
  require shape.fits_the_frame()
  claim result.shape == shape and result.pins.is_empty()

  nodes = List.filled_by(node_count, node => {
    if mesh.is_on_edge(node) { mesh.home_of(node) } else { shape.nodes[node] }
  })

  Sheet { ..Sheet(), shape: Shape { nodes } }
}

// Whether `after` has the same pins as `before`, with the rubber under each exactly where it was.
pub spec fn pins_held(before: Sheet, after: Sheet) -> Bool {
  identical(after.pins, before.pins) and every pin in before.pins {
    identical(after.shape.position_of(pin.place), before.shape.position_of(pin.place))
  }
}

pub fn Sheet.add_pin(edit self, take pin: Pin) {
  claim identical(@pins, old @pins + [pin]) and identical(@shape, old @shape)

  @pins.push(pin)
  @is_fixed = fixed_nodes(@pins)
}

pub fn Sheet.remove_pin(edit self, id: Int) {
  claim identical(@pins, (old @pins).filter(pin => pin.id != id)) and identical(@shape, old @shape)

  @pins.retain(pin => pin.id != id)
  @is_fixed = fixed_nodes(@pins)
}

// Lets a hand's grip pull on the sheet for one tick.
pub fn Sheet.feel(edit self, grip: Grip) { grip.tug(@shape, edit @speeds, tick) }

// Moves the rubber on by one tick.
pub fn Sheet.swing(edit self) {
  for pin in @pins { pin.grip.tug(@shape, edit @speeds, tick) }
  pull_together(@shape.nodes, edit @speeds)
  for node in 0..node_count {
    if @is_fixed[node] {
      @speeds[node] = Point {}
    } else {
      @shape.nodes[node] = mesh.kept_in_range(node, @shape.nodes[node] + @speeds[node] * tick)
    }
  }
}

// `later` is this sheet after a tick. This takes its speeds, less what moved the rubber, and
// returns the largest change that makes.
pub fn Sheet.take_strain_from(edit self, later: Sheet) -> F64 {
  claim identical(@shape, old @shape) and identical(@pins, old @pins)

  var change = 0.0
  for node in 0..node_count {
    strain = later.speeds[node] - (later.shape.nodes[node] - @shape.nodes[node]) / tick
    change = max(change, strain.distance_to(@speeds[node]))
    @speeds[node] = strain
  }

  change
}

// With this much more drag, the slowest swing just fails to pass its resting place.
const calming_drag = 10.0

// Slows whatever has moved since `before`, a tick ago, and returns the furthest that any node did.
// It goes by the moves and not the speeds, since still rubber that's under strain has a speed too.
pub fn Sheet.calm(edit self, before: Shape) -> F64 {
  claim identical(@shape, old @shape) and identical(@pins, old @pins)

  var furthest = 0.0
  for node in 0..node_count {
    moved = @shape.nodes[node] - before.nodes[node]
    furthest = max(furthest, moved.length())
    @speeds[node] -= moved * calming_drag
  }

  furthest
}

// Puts the rubber and its speeds between those of two sheets, with this share of the way `left`.
pub fn Sheet.lay_between(edit self, from: Sheet, to: Sheet, left: F64) {
  for node in 0..node_count {
    if @is_fixed[node] { continue }
    (start, end) = (from.shape.nodes[node], to.shape.nodes[node])
    @shape.nodes[node] = mesh.kept_in_range(node, end + (start - end) * left)
    @speeds[node] = to.speeds[node] + (from.speeds[node] - to.speeds[node]) * left
  }
}

// Each node is drawn toward its four neighbors.
fn pull_together(nodes: [Point], edit speeds: [Point]) {
  for row in 1..nodes_across - 1 {
    for node in row * nodes_across + 1..(row + 1) * nodes_across - 1 {
      force = toward_neighbors(nodes, node) * tension + toward_neighbors(speeds, node) * viscosity
      speeds[node] = speeds[node] * (1.0 - drag * tick) + force * tick
    }
  }
}

fn toward_neighbors(values: [Point], node: Int) -> Point {
  values[node - 1]
    + values[node + 1]
    + values[node - nodes_across]
    + values[node + nodes_across]
    - values[node] * 4.0
}

// Whether neither a pin nor the frame holds a corner of a place's cell.
pub spec fn Sheet.is_free_at(self, place: Place) -> Bool {
  below = place.corner + nodes_across
  not (@is_fixed[place.corner]
    or @is_fixed[place.corner + 1]
    or @is_fixed[below]
    or @is_fixed[below + 1])
}

// How far a place moves for a push of 1. It's less beside a pin or the frame.
pub fn Sheet.give_at(self, place: Place) -> F64 {
  claim if @shape.is_inset(place, 0.0) { 0.0 <= result <= 4.0 }
  claim if @shape.is_inset(place, 0.0) and @is_free_at(place) { result >= 0.25 - 1e-12 }

  proof if @shape.is_inset(place, 0.0) { rounding.least_give(place.right, place.down) }
  (left, up, below) = (1.0 - place.right, 1.0 - place.down, place.corner + nodes_across)
  @give_of(place.corner, left * up)
    + @give_of(place.corner + 1, place.right * up)
    + @give_of(below, left * place.down)
    + @give_of(below + 1, place.right * place.down)
}

fn Sheet.give_of(self, node: Node, share: F64) -> F64 {
  claim if 0.0 <= share <= 1.0 { 0.0 <= result <= 1.0 }

  if @is_fixed[node] { 0.0 } else { share * share }
}

// Moves the rubber at one place within this tick, as another sheet that clings to it does.
pub fn Sheet.push(edit self, place: Place, push: Point) {
  // Where the frame can't stop it, the place moves by the push times its give.
  claim if (old @shape).has_slack(place) and push.is_within(40.5) {
    @shape.is_inset(place, 0.0) and moved_by_its_give(old self, @shape, place, push)
  }

  (left, up, below) = (1.0 - place.right, 1.0 - place.down, place.corner + nodes_across)
  @push_node(place.corner, push, left * up)
  @push_node(place.corner + 1, push, place.right * up)
  @push_node(below, push, left * place.down)
  @push_node(below + 1, push, place.right * place.down)
  proof if (old @shape).has_slack(place) and push.is_within(40.5) {
    four_nodes_move_the_place(old self, @shape, place, push)
  }
}

fn Sheet.push_node(edit self, node: Node, push: Point, share: F64) {
  spec at = (old @shape).nodes[node]
  claim if mesh.is_inset(at, 0.0)
      and (share == 0.0 or mesh.has_slack(node, at))
      and 0.0 <= share <= 1.0
      and push.is_within(40.5) {
    did_its_part(old self, @shape, node, push, share)
  }

  claim identical(@is_fixed, old @is_fixed)
  claim every other in 0..node_count {
    other == node or identical(@shape.nodes[other], (old @shape).nodes[other])
  }

  if share == 0.0 or @is_fixed[node] { return }
  @shape.nodes[node] = mesh.kept_in_range(node, @shape.nodes[node] + push * share)
  @speeds[node] += push * (share / tick)
}

// The rest of this file is for the proof of `push`.

pub spec fn moved_by_its_give(before: Sheet, after: Shape, place: Place, push: Point) -> Bool {
  moved = after.position_of(place) - before.shape.position_of(place)
  (moved - push * before.give_at(place)).is_within(1e-8)
}

spec fn part_of(before: Sheet, after: Shape, node: Node, share: F64) -> Part {
  Part {
    move: (after.nodes[node] - before.shape.nodes[node]) * share,
    give: before.give_of(node, share),
  }
}

spec fn did_its_part(before: Sheet, after: Shape, node: Node, push: Point, share: F64) -> Bool {
  mesh.is_inset(after.nodes[node], 0.0) and part_of(before, after, node, share).follows(push)
}

proof fn four_nodes_move_the_place(before: Sheet, after: Shape, place: Place, push: Point) {
  spec (left, up, below) = (1.0 - place.right, 1.0 - place.down, place.corner + nodes_across)

  require before.shape.is_inset(place, 0.0), push.is_within(40.5)
  require did_its_part(before, after, place.corner, push, left * up)
  require did_its_part(before, after, place.corner + 1, push, place.right * up)
  require did_its_part(before, after, below, push, left * place.down)
  require did_its_part(before, after, below + 1, push, place.right * place.down)

  claim moved_by_its_give(before, after, place, push)

  mesh.place_follows_its_nodes(before.shape, after, place)
  rounding.parts_add_up(
    after.position_of(place) - before.shape.position_of(place),
    push,
    part_of(before, after, place.corner, left * up),
    part_of(before, after, place.corner + 1, place.right * up),
    part_of(before, after, below, left * place.down),
    part_of(before, after, below + 1, place.right * place.down),
  )
}
