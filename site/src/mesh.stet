// A sheet is a square mesh of nodes, and the rubber between them follows smoothly. A place on the
// rubber is named by its *home*, which is where it lies when the sheet is flat.
import ./point { Point, point }

// Every length is in units of which the print has this many along a side.
pub const side = 1000.0
pub const middle = Point { x: side / 2.0, y: side / 2.0 }

pub const cells_across = 40
pub const nodes_across = cells_across + 1
pub const node_count = nodes_across * nodes_across
pub const cell_side = side / F64(cells_across)

pub type Node = Int where 0 <= it < node_count

pub fn home_of(node: Node) -> Point {
  point(F64(node % nodes_across), F64(node / nodes_across)) * cell_side
}

pub fn is_on_edge(node: Node) -> Bool {
  (column, row) = (node % nodes_across, node / nodes_across)
  column == 0 or row == 0 or column == cells_across or row == cells_across
}

// The top left and the bottom right of where a node can go. It keeps an eighth of its distance from
// each edge, which leaves room for the dots in between.
pub fn range_of(node: Node) -> (Point, Point) {
  claim 0.0 <= result.0.x <= 125.0 and 0.0 <= result.0.y <= 125.0
  claim 875.0 <= result.1.x <= side and 875.0 <= result.1.y <= side

  (home, far) = (home_of(node), point(side, side))
  (home / 8.0, far - (far - home) / 8.0)
}

pub fn kept_in_range(node: Node, at: Point) -> Point {
  (low, high) = range_of(node)
  point(at.x.clamp(low.x, high.x), at.y.clamp(low.y, high.y))
}

// Whether a node that's at `at` could go 41 units further in any direction.
pub spec fn has_slack(node: Node, at: Point) -> Bool {
  (low, high) = range_of(node)
  low.x + 41.0 <= at.x <= high.x - 41.0 and low.y + 41.0 <= at.y <= high.y - 41.0
}

pub proof fn home_has_slack(node: Node) {
  claim is_inset(home_of(node), 0.0)
  claim if is_inset(home_of(node), 50.0) { has_slack(node, home_of(node)) }
  claim is_inset(home_of(node), 50.0)
    == (2 <= node % nodes_across <= 38 and 2 <= node / nodes_across <= 38)
}

// A place on the rubber, as the top left node of its cell and how far it is into that cell.
pub data Place { corner: Int where 0 <= it < node_count - nodes_across - 1, right: F64, down: F64 }

pub fn place_at(home: Point) -> Place {
  (x, y) = (home.x / cell_side, home.y / cell_side)
  column = x.to_int_clamped(0, cells_across - 1)
  row = y.to_int_clamped(0, cells_across - 1)
  Place { corner: row * nodes_across + column, right: x - F64(column), down: y - F64(row) }
}

pub fn Place.is_on_the_sheet(self) -> Bool {
  @corner % nodes_across < cells_across and 0.0 <= @right <= 1.0 and 0.0 <= @down <= 1.0
}

// The four nodes round a place, each with its share in moving it. The shares add up to 1.
pub fn Place.shares(self) -> [(Node, F64); 4] {
  (left, up) = (1.0 - @right, 1.0 - @down)
  [
    (@corner, left * up),
    (@corner + 1, @right * up),
    (@corner + nodes_across, left * @down),
    (@corner + nodes_across + 1, @right * @down),
  ]
}

// Where a step of one unit to the right, and one of a unit down, end up on the stretched rubber.
pub data Stretch { right: Point, down: Point }

// This only rules out nonsense. A cell that's pulled across the whole frame has a stretch of 40.
pub spec fn Stretch.is_finite(self) -> Bool { @right.is_within(1e9) and @down.is_within(1e9) }

// Where every node of a sheet is.
pub data Shape { nodes: List<Point> } where nodes.size == node_count

pub fn Shape.flat() -> Shape {
  Shape { nodes: List.filled_by(node_count, node => home_of(node)) }
}

// Whether the edges are on the frame, and every other node is in its range.
pub fn Shape.fits_the_frame(self) -> Bool {
  for node, at in @nodes {
    (low, high) = range_of(node)
    if not (low.x <= at.x <= high.x and low.y <= at.y <= high.y) { return false }
    if is_on_edge(node) and at != home_of(node) { return false }
  }

  true
}

pub fn Shape.position_of(self, place: Place) -> Point {
  claim if @is_inset(place, 0.0) { result.is_within(5000.0) }

  top = between(@nodes[place.corner], @nodes[place.corner + 1], place.right)
  below = place.corner + nodes_across
  between(top, between(@nodes[below], @nodes[below + 1], place.right), place.down)
}

// Whether a point is at least this far inside the frame.
pub spec fn is_inset(at: Point, margin: F64) -> Bool {
  margin <= at.x <= side - margin and margin <= at.y <= side - margin
}

// Whether all of a place's cell is.
pub spec fn Shape.is_inset(self, place: Place, margin: F64) -> Bool {
  below = place.corner + nodes_across
  0.0 <= place.right <= 1.0
    and 0.0 <= place.down <= 1.0
    and is_inset(@nodes[place.corner], margin)
    and is_inset(@nodes[place.corner + 1], margin)
    and is_inset(@nodes[below], margin)
    and is_inset(@nodes[below + 1], margin)
}

// Whether each node that has a share in moving a place has slack.
pub spec fn Shape.has_slack(self, place: Place) -> Bool {
  below = place.corner + nodes_across
  @is_inset(place, 0.0)
    and has_slack(place.corner, @nodes[place.corner])
    and (place.right == 0.0 or has_slack(place.corner + 1, @nodes[place.corner + 1]))
    and (place.down == 0.0 or has_slack(below, @nodes[below]))
    and (place.right == 0.0 or place.down == 0.0 or has_slack(below + 1, @nodes[below + 1]))
}

// A place moves by its shares of the moves of the four nodes round it.
pub proof fn place_follows_its_nodes(before: Shape, after: Shape, place: Place) {
  spec (left, up, below) = (1.0 - place.right, 1.0 - place.down, place.corner + nodes_across)
  spec shared = (after.nodes[place.corner] - before.nodes[place.corner]) * (left * up)
    + (after.nodes[place.corner + 1] - before.nodes[place.corner + 1]) * (place.right * up)
    + (after.nodes[below] - before.nodes[below]) * (left * place.down)
    + (after.nodes[below + 1] - before.nodes[below + 1]) * (place.right * place.down)
  claim if before.is_inset(place, 0.0) and after.is_inset(place, 0.0) {
    (after.position_of(place) - before.position_of(place) - shared).is_within(1e-9)
  }
}

pub fn Shape.stretch_at(self, place: Place) -> Stretch {
  below = place.corner + nodes_across
  (top_left, top_right) = (@nodes[place.corner], @nodes[place.corner + 1])
  (bottom_left, bottom_right) = (@nodes[below], @nodes[below + 1])
  Stretch {
    right: between(top_right - top_left, bottom_right - bottom_left, place.down) / cell_side,
    down: between(bottom_left - top_left, bottom_right - top_right, place.right) / cell_side,
  }
}

fn between(from: Point, to: Point, share: F64) -> Point { from + (to - from) * share }

// The place on the rubber that now lies at `position`. A fold has several, and this gives the one
// in the earliest cell. Where there's no rubber, as outside the frame, it gives the nearest node.
pub fn Shape.place_under(self, position: Point) -> Place {
  for row in 0..cells_across {
    for column in 0..cells_across {
      cell = Place { corner: row * nodes_across + column, right: 0.0, down: 0.0 }
      if @may_cover(cell, position) and @place_in(cell, position) is some(place) { return place }
    }
  }

  place_at(home_of(@nearest_node(position)))
}

// Whether a position is in the box round a cell.
fn Shape.may_cover(self, cell: Place, position: Point) -> Bool {
  below = cell.corner + nodes_across
  (a, b, c, d) = (@nodes[cell.corner], @nodes[cell.corner + 1], @nodes[below], @nodes[below + 1])
  is_among(position.y, a.y, b.y, c.y, d.y) and is_among(position.x, a.x, b.x, c.x, d.x)
}

fn is_among(value: F64, a: F64, b: F64, c: F64, d: F64) -> Bool {
  min(min(a, b), min(c, d)) <= value <= max(max(a, b), max(c, d))
}

// From a cell's corner, a place is at `top·right + left·down + warp·right·down`. Crossing that
// with `top + warp·down` gets rid of `right`, and leaves a quadratic in `down`.
fn Shape.place_in(self, cell: Place, position: Point) -> Place? {
  (origin, below) = (@nodes[cell.corner], cell.corner + nodes_across)
  (top, left) = (@nodes[cell.corner + 1] - origin, @nodes[below] - origin)
  (warp, offset) = (@nodes[below + 1] - @nodes[below] - top, position - origin)
  for down in roots(warp.cross(left), top.cross(left) + offset.cross(warp), offset.cross(top)) {
    across = top + warp * down
    right = (offset - left * down).dot(across) / across.dot(across)
    if not (-rounding <= right <= 1.0 + rounding and -rounding <= down <= 1.0 + rounding) {
      continue
    }

    place = place_at(home_of(cell.corner) + point(right, down).clamped(0.0, 1.0) * cell_side)
    if @position_of(place).distance_to(position) <= rounding * side { return place }
  }

  none
}

// This much of a cell allows for the errors of floats.
const rounding = 1e-9

// The roots of `a·x² + b·x + c`, in a form that's accurate when `a` is nearly or exactly zero. A
// root that's missing isn't finite.
fn roots(a: F64, b: F64, c: F64) -> [F64; 2] {
  spread = (b * b - 4.0 * a * c).sqrt()
  half = -(b + (if b < 0.0 { -spread } else { spread })) / 2.0
  [c / half, half / a]
}

// The angle at `position` of a line that's ruled at `degrees` on the flat sheet. It's rounded to a
// tenth of a degree, and is within half a turn of `degrees`.
pub fn Shape.angle_at(self, position: Point, degrees: F64) -> F64 {
  ruled = point(1.0, 0.0).turned(degrees.to_radians())
  stretch = @stretch_at(@place_under(position))
  now = stretch.right * ruled.x + stretch.down * ruled.y

  // Adding zero turns a negative zero into a plain one.
  (degrees + ruled.cross(now).atan2(ruled.dot(now)).to_degrees()).round_to(1) + 0.0
}

fn Shape.nearest_node(self, position: Point) -> Node {
  var nearest: Node = 0, least = F64.infinity()
  for node, each in @nodes {
    distance = each.distance_to(position)
    if distance < least { (nearest, least) = (node, distance) }
  }

  nearest
}
