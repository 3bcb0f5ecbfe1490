// What the tests of the rules share: sheets that have been bent by the page's own tools.
import random
import ./ink { Ink }
import ./mesh { Shape, middle }
import ./point { Point, point }
import ./rig { Rig, run }
import ./tool { Stroke, Tool }

// Drags a sheet with a tool, and pins it there.
pub fn pin_a_drag(edit rig: Rig, tool: Tool, ink: Ink, from: Point, to: Point) {
  var stroke = Stroke.begin(edit rig, tool, ink, from)
  stroke.follow(edit rig, to)
  _ = run(edit rig, 0.3)
  expect stroke.pin(edit rig)
  _ = run(edit rig, 0.6)
}

// The hardest that a person can be on a sheet. Most of these fold it.
pub type Handling = pull_to_frame | pull_across | quarter_turn | pull_against_pin

// A rig in which one sheet has been handled like this, and pinned.
pub fn handled(handling: Handling, ink: Ink) -> Rig {
  var rig = Rig()
  match handling {
    :pull_to_frame => pin_a_drag(edit rig, :pull, ink, middle, point(1000.0, 500.0))
    :pull_across => pin_a_drag(edit rig, :pull, ink, point(100.0, 100.0), point(1000.0, 1000.0))
    :quarter_turn => pin_a_drag(edit rig, :twist, ink, middle, point(1000.0, 500.0))
    :pull_against_pin => {
      pin_a_drag(edit rig, :pull, ink, middle, middle)
      pin_a_drag(edit rig, :pull, ink, point(300.0, 500.0), point(800.0, 500.0))
    }
  }

  rig
}

// A drag for a test to generate. Its ends are on a grid that takes in the frame.
pub data Drag { ink: Ink, twists: Bool, from: (Tenth, Tenth), to: (Tenth, Tenth) }
pub type Tenth = Int where 0 <= it <= 10

pub fn on_grid(at: (Tenth, Tenth)) -> Point { point(F64(at.0), F64(at.1)) * 100.0 }

pub fn anywhere(edit dice: random.Rng) -> Point { point(dice.float(), dice.float()) * mesh.side }

pub fn dragged(drags: [Drag]) -> Rig {
  var rig = Rig()
  for drag in drags {
    tool: Tool = if drag.twists { :twist } else { :pull }
    pin_a_drag(edit rig, tool, drag.ink, on_grid(drag.from), on_grid(drag.to))
  }

  rig
}

pub fn is_flat(shape: Shape) -> Bool { shape == Shape.flat() }

// The furthest that any node is from where it is in another shape.
pub fn distance_of(shape: Shape, other: Shape) -> F64 { straying_of(shape, other, other) }

// The furthest that any node is from the straight way between its places in two other shapes. So it
// takes in a swing past the second, in whichever direction.
pub fn straying_of(shape: Shape, from: Shape, to: Shape) -> F64 {
  var furthest = 0.0
  for node, at in shape.nodes {
    (start, way) = (from.nodes[node], to.nodes[node] - from.nodes[node])
    share = if way == Point {} { 0.0 } else { (at - start).dot(way) / way.dot(way) }
    furthest = max(furthest, at.distance_to(start + way * share.clamp(0.0, 1.0)))
  }

  furthest
}
