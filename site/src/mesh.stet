// A sheet is a square mesh of nodes, and the rubber between them follows smoothly. A place on the
// rubber is named by its *home*, which is where it lies when the sheet is flat.
import ./point { Point, point }

// Every length is in units of which the print has this many along a side.
pub const side = 1000.0
pub const middle = Point { x: side / 2.0, y: side / 2.0 }

pub const cells_across = 40
pub const nodes_across = cells_across + 1
pub const node_count = nodes_across * nodes_across
pub const cell_side = side / F64(cells_across)

pub type Node = Int where 0 <= it < node_count

pub fn home_of(node: Node) -> Point {
  point(F64(node % nodes_across), F64(node / nodes_across)) * cell_side
}

pub fn is_on_edge(node: Node) -> Bool {
  (column, row) = (node % nodes_across, node / nodes_across)
  column == 0 or row == 0 or column == cells_across or row == cells_across
}

// A place on the rubber, as the top left node of its cell and how far it is into that cell.
pub data Place { corner: Int where 0 <= it < node_count - nodes_across - 1, right: F64, down: F64 }

pub fn place_at(home: Point) -> Place {
  (x, y) = (home.x / cell_side, home.y / cell_side)
  column = x.to_int_clamped(0, cells_across - 1)
  row = y.to_int_clamped(0, cells_across - 1)
  Place { corner: row * nodes_across + column, right: x - F64(column), down: y - F64(row) }
}

// The four nodes round a place, each with its share in moving it. The shares add up to 1.
pub fn Place.shares(self) -> [(Node, F64); 4] {
  (left, up) = (1.0 - @right, 1.0 - @down)
  [
    (@corner, left * up),
    (@corner + 1, @right * up),
    (@corner + nodes_across, left * @down),
    (@corner + nodes_across + 1, @right * @down),
  ]
}

// Where a step of one unit to the right, and one of a unit down, end up on the stretched rubber.
pub data Stretch { right: Point, down: Point }

// This only rules out nonsense. A cell that's pulled across the whole frame has a stretch of 40.
pub spec fn Stretch.is_finite(self) -> Bool { @right.is_within(1e9) and @down.is_within(1e9) }

// Where every node of a sheet is.
pub data Shape { nodes: List<Point> } where nodes.size == node_count

pub fn Shape.flat() -> Shape {
  Shape { nodes: List.filled_by(node_count, node => home_of(node)) }
}

pub fn Shape.position_of(self, place: Place) -> Point {
  claim if @is_inset(place, 0.0) { result.is_within(5000.0) }

  top = between(@nodes[place.corner], @nodes[place.corner + 1], place.right)
  below = place.corner + nodes_across
  between(top, between(@nodes[below], @nodes[below + 1], place.right), place.down)
}

// Whether a point is at least this far inside the frame.
pub spec fn is_inset(at: Point, margin: F64) -> Bool {
  margin <= at.x <= side - margin and margin <= at.y <= side - margin
}

// Whether all of a place's cell is.
pub spec fn Shape.is_inset(self, place: Place, margin: F64) -> Bool {
  below = place.corner + nodes_across
  0.0 <= place.right <= 1.0
    and 0.0 <= place.down <= 1.0
    and is_inset(@nodes[place.corner], margin)
    and is_inset(@nodes[place.corner + 1], margin)
    and is_inset(@nodes[below], margin)
    and is_inset(@nodes[below + 1], margin)
}

// A place moves by its shares of the moves of the four nodes round it.
pub proof fn place_follows_its_nodes(before: Shape, after: Shape, place: Place) {
  spec (left, up, below) = (1.0 - place.right, 1.0 - place.down, place.corner + nodes_across)
  spec shared = (after.nodes[place.corner] - before.nodes[place.corner]) * (left * up)
    + (after.nodes[place.corner + 1] - before.nodes[place.corner + 1]) * (place.right * up)
    + (after.nodes[below] - before.nodes[below]) * (left * place.down)
    + (after.nodes[below + 1] - before.nodes[below + 1]) * (place.right * place.down)
  claim if before.is_inset(place, 0.0) and after.is_inset(place, 0.0) {
    (after.position_of(place) - before.position_of(place) - shared).is_within(1e-9)
  }
}

pub fn Shape.stretch_at(self, place: Place) -> Stretch {
  below = place.corner + nodes_across
  (top_left, top_right) = (@nodes[place.corner], @nodes[place.corner + 1])
  (bottom_left, bottom_right) = (@nodes[below], @nodes[below + 1])
  Stretch {
    right: between(top_right - top_left, bottom_right - bottom_left, place.down) / cell_side,
    down: between(bottom_left - top_left, bottom_right - top_right, place.right) / cell_side,
  }
}

fn between(from: Point, to: Point, share: F64) -> Point { from + (to - from) * share }

// The place on the rubber that now lies at `position`. This is Newton's method, from the nearest
// node. In a crease it may not find the place, and then gives the closest that it came to.
pub fn Shape.place_under(self, position: Point) -> Place {
  var home = home_of(@nearest_node(position))
  var best = place_at(home)
  for _ in 0..6 {
    place = place_at(home)
    miss = position - @position_of(place)
    stretch = @stretch_at(place)
    area = stretch.right.cross(stretch.down)
    if area.abs() < 0.001 { break }
    step = point(miss.cross(stretch.down), stretch.right.cross(miss)) / area
    home = (home + step).clamped(0.0, side)
    if @miss(place_at(home), position) < @miss(best, position) { best = place_at(home) }
  }

  best
}

// The angle at `position` of a line that's ruled at `degrees` on the flat sheet. It's rounded to a
// tenth of a degree, and is within half a turn of `degrees`.
pub fn Shape.angle_at(self, position: Point, degrees: F64) -> F64 {
  ruled = point(1.0, 0.0).turned(degrees.to_radians())
  stretch = @stretch_at(@place_under(position))
  now = stretch.right * ruled.x + stretch.down * ruled.y

  // Adding zero turns a negative zero into a plain one.
  (degrees + ruled.cross(now).atan2(ruled.dot(now)).to_degrees()).round_to(1) + 0.0
}

fn Shape.miss(self, place: Place, position: Point) -> F64 {
  @position_of(place).distance_to(position)
}

fn Shape.nearest_node(self, position: Point) -> Node {
  var nearest: Node = 0, least = F64.infinity()
  for node, each in @nodes {
    distance = each.distance_to(position)
    if distance < least { (nearest, least) = (node, distance) }
  }

  nearest
}
