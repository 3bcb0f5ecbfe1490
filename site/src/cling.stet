// Where sheets have been pressed together, and when they come apart.
import ./ink { Ink }
import ./mesh { Place }
import ./point { Point }
import ./rounding
import ./sheet { Sheet }

// A spot at which one sheet clings to another.
pub data Bond { upper: Ink, upper_place: Place, lower: Ink, lower_place: Place }

pub fn Bond.position(self, sheets: [Sheet]) -> Point {
  sheets[Int(@upper)].shape.position_of(@upper_place)
}

// The sheets may have been restacked since they were pressed.
fn Bond.joins(self, one: Ink, other: Ink) -> Bool {
  (@upper == one and @lower == other) or (@upper == other and @lower == one)
}

fn Bond.gap(self, sheets: [Sheet]) -> Point {
  sheets[Int(@lower)].shape.position_of(@lower_place) - @position(sheets)
}

// A bond is closed at every tick, so the gap that opens by the next one measures the force on it.
// Pull and cling are both given as that length.
pub fn Bond.pull(self, sheets: [Sheet]) -> F64 { @gap(sheets).length() }

// The pull is the distance between the bond's two ends, give or take a rounding.
pub proof fn pull_is_the_distance(bond: Bond, sheets: [Sheet]) {
  require sheets.size == Ink.all.size

  spec upper = sheets[Int(bond.upper)].shape.position_of(bond.upper_place)
  spec lower = sheets[Int(bond.lower)].shape.position_of(bond.lower_place)
  spec across = lower.x - upper.x
  spec down = lower.y - upper.y
  spec pull = bond.pull(sheets)
  claim if across.abs() <= 2000.0 and down.abs() <= 2000.0 {
    pull >= 0.0 and (pull * pull - across * across - down * down).abs() <= 1e-7
  }

  prove identical(bond.gap(sheets), Point { x: across, y: down })
}

// Sheets that aren't being pulled apart never come apart, however weak their cling.
pub proof fn no_gap_is_no_pull(bond: Bond, sheets: [Sheet], cling: F64) {
  require sheets.size == Ink.all.size, cling >= 0.0

  spec upper = sheets[Int(bond.upper)].shape.position_of(bond.upper_place)
  spec lower = sheets[Int(bond.lower)].shape.position_of(bond.lower_place)
  claim if upper.x == lower.x and upper.y == lower.y { not (bond.pull(sheets) > cling) }
}

// Only this file can change the bonds, and only `part` takes any away.
pub type Bonds { pub readonly all: List<Bond> }

pub fn Bonds.new() -> Bonds { Bonds { all: [] } }

// Bonds that were made some other time.
pub fn Bonds.from_before(take all: List<Bond>) -> Bonds { Bonds { all } }

// A copy that has only the bonds that the next tick won't part.
pub fn Bonds.that_hold(self, sheets: [Sheet], cling: F64) -> Bonds {
  Bonds { all: @all.filter(bond => not (bond.pull(sheets) > cling)) }
}

// A copy that has only the bonds under these sheets.
pub fn Bonds.under(self, inks: [Ink]) -> Bonds {
  Bonds { all: @all.filter(bond => inks.has(bond.upper)) }
}

// Whether all of `other` are here, and in the same order, which bonds keep for as long as they
// last.
pub fn Bonds.includes(self, other: Bonds) -> Bool {
  var found = 0
  for bond in @all {
    if other.all.get(found) == bond { found += 1 }
  }

  found == other.all.size
}

// Rubber that's further apart than this isn't touching.
const touching_gap = 0.01

// These sheets, and all that cling to them, directly or by way of others.
pub fn Bonds.joined_to(self, inks: [Ink]) -> List<Ink> {
  claim every ink in inks { result.has(ink) }
  claim every bond in @all { result.has(bond.upper) == result.has(bond.lower) }
  claim if every bond in @all { inks.has(bond.upper) == inks.has(bond.lower) } { result == inks }

  var joined: List<Ink> = inks
  loop {
    bond = @all.first_where(it => joined.has(it.upper) != joined.has(it.lower)) else return joined
    joined.push(if joined.has(bond.upper) { bond.lower } else { bond.upper })
  }
}

// Whether the bonds under these sheets would still be closed if all the rubber lay flat.
pub fn Bonds.are_in_register(self, inks: [Ink]) -> Bool {
  flat = mesh.Shape.flat()
  @all.all(bond => {
    not inks.has(bond.upper)
      or flat.position_of(bond.upper_place).distance_to(flat.position_of(bond.lower_place))
        <= touching_gap
  })
}

// A spot that's closer than this to a bond is already held. It's just under the spots' spacing.
const bond_reach = mesh.cell_side - 1.0

// Presses two sheets together under a round thumb. The spots are on a grid that's fixed to the
// table, since a sheet's own nodes can be stretched further apart than a thumb is wide.
pub fn Bonds.press(edit self, sheets: [Sheet], pair: (Ink, Ink), center: Point, radius: F64) {
  claim @all.size >= old @all.size and identical(@all[..old @all.size], old @all[..])
  claim every bond in @all[old @all.size..] {
    bond.upper == pair.0 and bond.lower == pair.1 and bond.pull(sheets) <= touching_gap
  }

  (upper, lower) = pair
  held = @all
    .filter(bond => bond.joins(upper, lower))
    .map(bond => bond.position(sheets))
    .filter(at => at.distance_to(center) < radius + bond_reach)

  var fresh = List<Bond>()
  for node in 0..mesh.node_count {
    spot = mesh.home_of(node)
    if spot.distance_to(center) > radius or mesh.is_on_edge(node) { continue }
    if held.any(at => at.distance_to(spot) < bond_reach) { continue }

    upper_place = sheets[Int(upper)].shape.place_under(spot)
    lower_place = sheets[Int(lower)].shape.place_under(spot)
    bond = Bond { upper, upper_place, lower, lower_place }
    if bond.pull(sheets) <= touching_gap { fresh.push(bond) }
  }

  @all.append(fresh)
}

// Parts the sheets wherever their pull exceeds their cling, and returns the bonds that gave way.
pub fn Bonds.part(edit self, sheets: [Sheet], cling: F64) -> List<Bond> {
  claim identical(result, (old @all).filter(bond => bond.pull(sheets) > cling))
  claim identical(@all, (old @all).filter(bond => not (bond.pull(sheets) > cling)))

  parted = @all.filter(bond => bond.pull(sheets) > cling)
  @all.retain(bond => not (bond.pull(sheets) > cling))
  parted
}

// Draws the two ends of each bond together. Bonds share nodes, so closing one reopens others. One
// pass would always favor the later ones, and on distorted sheets that bias feeds a buzz that grows
// until they tear. A second pass, in the other direction, cancels it.
pub fn Bonds.close(self, edit sheets: [Sheet]) {
  claim every i in 0..sheets.size { sheet.pins_held(old sheets[i], sheets[i]) }
  claim every bond in @all {
    any Bond.close(closed, _) returned _ { identical(closed, bond) }
  }

  for bond in reverse @all { bond.close(edit sheets) }
  for bond in @all { bond.close(edit sheets) }
}

// Whether a bond can move freely in the frame, and has an end that's away from the pins.
spec fn Bond.has_room(self, sheets: [Sheet]) -> Bool {
  (upper, lower) = (sheets[Int(@upper)], sheets[Int(@lower)])
  @upper != @lower
    and upper.shape.has_slack(@upper_place)
    and lower.shape.has_slack(@lower_place)
    and (upper.is_free_at(@upper_place) or lower.is_free_at(@lower_place))
}

// On flat sheets with no pins, that's every bond that's 50 units or more from the frame.
pub proof fn flat_sheets_have_room(bond: Bond, sheets: [Sheet]) {
  spec (upper, lower) = (sheets[Int(bond.upper)], sheets[Int(bond.lower)])

  require sheets.size == Ink.all.size, bond.upper != bond.lower
  require is_flat_and_inside(upper, bond.upper_place), is_flat_and_inside(lower, bond.lower_place)

  claim bond.has_room(sheets)

  flat_rubber_has_room(upper, bond.upper_place)

  // The same goes for the other end.
  flat_rubber_has_room(lower, bond.lower_place)
}

// A press on flat sheets bonds their nodes. Any other place needs all of its cell to be inside.
spec fn is_flat_and_inside(sheet: Sheet, place: Place) -> Bool {
  is_on_a_node = place.right == 0.0 and place.down == 0.0
  is_inside = sheet.shape.is_inset(place, 50.0)
    or (is_on_a_node and mesh.is_inset(mesh.home_of(place.corner), 50.0))

  identical(sheet.shape, mesh.Shape.flat()) and sheet.pins.is_empty() and is_inside
}

proof fn flat_rubber_has_room(sheet: Sheet, place: Place) {
  require is_flat_and_inside(sheet, place)
  claim sheet.shape.has_slack(place) and sheet.is_free_at(place)

  spec below = place.corner + mesh.nodes_across

  // The cell's two upper corners have slack wherever they need it.
  mesh.home_has_slack(place.corner)
  mesh.home_has_slack(place.corner + 1)

  // So do the cell's two lower corners.
  mesh.home_has_slack(below)
  mesh.home_has_slack(below + 1)
}

// The pushes on the two ends are equal and opposite.
fn Bond.close(self, edit sheets: [Sheet]) {
  claim every i in 0..sheets.size { sheet.pins_held(old sheets[i], sheets[i]) }

  // The two ends meet, from as far apart as the strongest cling allows.
  claim if @has_room(old sheets) and @gap(old sheets).is_within(10.0) {
    @gap(sheets).is_within(1e-6)
  }

  give = sheets[Int(@upper)].give_at(@upper_place) + sheets[Int(@lower)].give_at(@lower_place)

  // Where both sheets are nearly fixed, a push that closed the gap would fling the nodes nearby.
  push = @gap(sheets) / max(give, 0.25)
  sheets[Int(@upper)].push(@upper_place, push)
  sheets[Int(@lower)].push(@lower_place, -push)
  proof if @has_room(old sheets) and @gap(old sheets).is_within(10.0) {
    spec (upper, lower) = ((old sheets)[Int(@upper)], (old sheets)[Int(@lower)])
    spec (upper_give, lower_give) = (upper.give_at(@upper_place), lower.give_at(@lower_place))
    rounding.push_fills_the_gap(@gap(old sheets), upper_give, lower_give)
    rounding.ends_meet(
      (upper.shape.position_of(@upper_place), sheets[Int(@upper)].shape.position_of(@upper_place)),
      (lower.shape.position_of(@lower_place), sheets[Int(@lower)].shape.position_of(@lower_place)),
      push,
      upper_give,
      lower_give,
    )
  }
}
