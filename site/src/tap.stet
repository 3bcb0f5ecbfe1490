// A pointer that goes down on a pin's head. It's a click or a tap unless it strays, and until
// that's known it does nothing.
import ./ink { Ink }
import ./point { Point }
import ./reel { Still }
import ./rig { Located }
import ./tool { Tool }

// A head is this many of the screen's pixels across.
pub const head_pixels = 36.0

// How many pixels a click or a tap may stray. A pen counts as a finger.
pub table Pointer | stray_pixels: F64 {
  mouse           | 4.0
  finger          | 10.0
}

// How near a head's middle a pointer has to go down, and how far it may then stray, in units.
pub data Leeway { head: F64, stray: F64 }

// `pixel` is the size of one of the screen's pixels, in units.
pub fn Pointer.leeway(self, pixel: F64) -> Leeway {
  Leeway { head: head_pixels / 2.0 * pixel, stray: @stray_pixels * pixel }
}

// If it turns out to be a drag, that has the tool and the sheet that it began with.
pub data Tap { pin: Int, start: Point, stray: F64, tool: Tool, ink: Ink }

pub fn Tap.allows(self, at: Point) -> Bool { at.distance_to(@start) <= @stray }

pub fn shown_heads(pins: [Located], shown: Still, is_frozen: Bool) -> List<Located> {
  claim every head in result {
    not is_frozen and shown.is_on_table(head.ink) and any pin in pins { identical(pin, head) }
  }

  if is_frozen { [] } else { pins.filter(pin => shown.is_on_table(pin.ink)) }
}

// Later heads are drawn over earlier ones.
pub fn head_under(heads: [Located], at: Point, leeway: Leeway) -> Located? {
  claim if result is some(head) {
    head.position.distance_to(at) <= leeway.head and any it in heads { identical(it, head) }
  } else {
    every head in heads { not (head.position.distance_to(at) <= leeway.head) }
  }

  heads.last_where(head => head.position.distance_to(at) <= leeway.head)
}
