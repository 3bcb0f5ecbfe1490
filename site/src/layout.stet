// All that's kept of a rig: where its rubber, its pins and its bonds are, with no hands or speeds.
import ./cling { Bond }
import ./grip { Grip }
import ./hand
import ./ink { Ink }
import ./mesh { Place, Shape, node_count }
import ./point { point }
import ./tool { most_pins }

// A sheet's exact shape, as the x and then the y of each node. A snapshot won't do to work from,
// since its rounding opens bonds by up to half of the weakest cling.
pub data Tracing { coordinates: List<F64> } where coordinates.size == 2 * node_count

pub fn Tracing.new(shape: Shape) -> Tracing {
  claim identical(result.shape(), shape)

  var coordinates = List.filled(2 * node_count, 0.0)
  for node, position in shape.nodes {
    invariant every done in 0..node {
      identical(point(coordinates[2 * done], coordinates[2 * done + 1]), shape.nodes[done])
    }

    coordinates[2 * node] = position.x
    coordinates[2 * node + 1] = position.y
  }

  Tracing { coordinates }
}

pub fn Tracing.shape(self) -> Shape {
  Shape {
    nodes: List.filled_by(node_count, node => {
      point(@coordinates[2 * node], @coordinates[2 * node + 1])
    }),
  }
}

// A pin as a study's file has it. It gets its id from the rig that it's put into.
pub data KeptPin { ink: Ink, place: Place, grip: Grip }

// The sheets are in the order of `Ink.all`.
pub data Layout { sheets: List<Tracing>, pins: List<KeptPin>, bonds: List<Bond> }
  where sheets.size == Ink.all.size

pub spec fn Layout.has_pin(self, ink: Ink, place: Place, grip: Grip) -> Bool {
  any pin in @pins { identical(pin, KeptPin { ink, place, grip }) }
}

// Something that the table could never hold.
pub table Flaw     | words: Str {
  stray_rubber     | "rubber that the frame wouldn’t allow"
  too_many_pins    | "more than 24 pins"
  stray_pin        | "a pin that no hand could have left"
  clings_to_itself | "a sheet that clings to itself"
  stray_bond       | "cling that no press could have made"
  lifted_in_hand   | "a lifted sheet in hand"
}

pub fn Layout.flaw(self) -> Flaw? {
  claim if result is none {
    @pins.size <= 24
      and every bond in @bonds { bond.upper != bond.lower }
      and every sheet in @sheets {
        every at in sheet.shape().nodes { 0.0 <= at.x <= 1000.0 and 0.0 <= at.y <= 1000.0 }
      }
  }

  if not @fits_the_frame() { return :stray_rubber }
  if @pins.size > most_pins { return :too_many_pins }
  if not @pins.all(pin => pin.place.is_on_the_sheet() and hand.could_have(pin.grip)) {
    return :stray_pin
  }

  if @bonds.any(bond => bond.upper == bond.lower) { return :clings_to_itself }
  if not @bonds.all(it => it.upper_place.is_on_the_sheet() and it.lower_place.is_on_the_sheet()) {
    return :stray_bond
  }

  // A spot that's already held isn't pressed again.
  if Set.of(@bonds.map(bond => ends_of(bond))).size < @bonds.size { return :stray_bond }
  none
}

pub fn Layout.fits_the_frame(self) -> Bool { @sheets.all(sheet => sheet.shape().fits_the_frame()) }

fn ends_of(bond: Bond) -> ((Ink, Int, u64, u64), (Ink, Int, u64, u64)) {
  (end_at(bond.upper, bond.upper_place), end_at(bond.lower, bond.lower_place))
}

fn end_at(ink: Ink, place: Place) -> (Ink, Int, u64, u64) {
  (ink, place.corner, place.right.bits(), place.down.bits())
}
