// The pointers that are down on the print: a mouse, each finger, and the keyboard's hand.
//
// A press comes in by `mouse_or_finger_down` or `keyboard_down`, goes on by `drag`, and ends by
// `release` or `cancel`. On bare print its tool starts at once. On a pin's head it's a tap, and its
// tool starts only if it strays.
import widgets/toasts
import ../ink { Ink }
import ../mesh
import ../playback
import ../point { Point }
import ../tap { Leeway, Tap, head_under }
import ../tool { Stroke, Tool, most_pins }
import ./clock
import ./desk
import ./rubber

// What a pointer that's down is doing.
type Touch = holding(Stroke) | pressing(at: Point) | tapping(Tap)

fn Touch.tool(self) -> Tool {
  match self {
    :holding(stroke) => stroke.tool
    :pressing(_) => :press
    :tapping(tap) => tap.tool
  }
}

// Whether it has hold of this sheet, or will have if it strays.
fn Touch.is_on(self, sheet: Ink) -> Bool {
  match self {
    :holding(stroke) => stroke.ink == sheet
    :pressing(_) => false
    :tapping(tap) => tap.tool != :press and tap.ink == sheet
  }
}

// No real pointer has this id.
pub const keyboard = -100

var touches = Map<Int, Touch>()

// Whether the visitor has had a hand in what's on the table.
internal var is_touched = false

pub live is_touching = not @touches.is_empty()
pub live is_twisting = @touches.any((_, it) => it.tool() == :twist)

pub fn is_down(pointer: Int) -> Bool { @touches.has(pointer) }

// A twist may go on past the frame, where anything else stops.
pub fn within_reach(pointer: Int, to: Point) -> Point {
  some(:holding(stroke)) = @touches.get(pointer) else return to.clamped(0.0, mesh.side)
  stroke.within_reach(to)
}

pub fn mouse_or_finger_down(pointer: Int, at: Point, leeway: Leeway) {
  // It's a tap only on a head that's shown, and then it has bonded nothing.
  claim if @touches.get(pointer) is some(:tapping(tap)) {
    not (old playback.is_frozen)
      and identical(tap.start, at)
      and identical(tap.stray, leeway.stray)
      and identical(rubber.rig.bonds, (old rubber.rig).bonds)
      and any pin in old rubber.pins {
        pin.id == tap.pin
          and (old playback.timeline).shown().is_on_table(pin.ink)
          and pin.position.distance_to(at) <= leeway.head
      }
  }

  head = head_under(rubber.heads, at, leeway) else return down_on_bare_print(pointer, at)
  cancel(pointer)
  @touches[pointer] =
    :tapping(Tap { pin: head.id, start: at, stray: leeway.stray, tool: desk.tool, ink: desk.ink })
}

// The keyboard never taps, since each head is a button that it can press.
pub fn keyboard_down(at: Point) { down_on_bare_print(keyboard, at) }

fn down_on_bare_print(pointer: Int, at: Point) {
  claim @touches.get(pointer) is not some(:tapping(_))

  cancel(pointer)
  if not desk.stack.is_on_table(desk.ink) { return }
  playback.resume()
  start_tool(pointer, at, desk.tool, desk.ink)
}

fn start_tool(pointer: Int, at: Point, with_tool: Tool, sheet: Ink) {
  claim @touches.get(pointer) is not some(:tapping(_))

  clock.stir()
  @is_touched = true
  if with_tool == :press {
    @touches[pointer] = :pressing(at)
    rubber.rub(at, at)
  } else {
    @touches[pointer] = :holding(rubber.begin_stroke(with_tool, sheet, at))
  }
}

// Every pointer that's on a head goes on as it would on bare print.
pub fn rule_out_taps() {
  for pointer, touch in copy @touches {
    if touch is :tapping(tap) { start_tool(pointer, tap.start, tap.tool, tap.ink) }
  }
}

pub fn drag(pointer: Int, to: Point) {
  // A tap that strays is a drag, and a drag never turns into a tap.
  claim if @touches.get(pointer) is some(:tapping(tap)) {
    identical((old @touches).get(pointer), some(Touch.tapping(tap)))
      and to.distance_to(tap.start) <= tap.stray
      and identical(rubber.rig, old rubber.rig)
  }

  if @touches.get(pointer) is some(:tapping(tap)) and not tap.allows(to) {
    start_tool(pointer, tap.start, tap.tool, tap.ink)
  }

  edit touch = @touches.get(pointer) else return
  match edit touch {
    :holding(stroke) => rubber.follow_stroke(edit stroke, to)
    :pressing(at) => {
      rubber.rub(at, to)
      at = to
    }
    :tapping(_) => {}
  }
}

pub fn release(pointer: Int) {
  if not end_touch(pointer) {
    toasts.show("All {most_pins} pins are in. Click one to pull it out.")
  }
}

// Returns false if it was to leave a pin, and none is left.
fn end_touch(pointer: Int) -> Bool {
  // A tap pulls out the pin that it began on, and no other touch pulls out any.
  claim every i in 0..Ink.all.size {
    if (old @touches).get(pointer) is some(:tapping(tap)) {
      identical(
        rubber.rig.sheets[i].pins,
        (old rubber.rig).sheets[i].pins.filter(pin => pin.id != tap.pin),
      )
    } else {
      identical(rubber.rig.sheets[i].pins, (old rubber.rig).sheets[i].pins)
    }
  }

  claim identical(rubber.rig.bonds, (old rubber.rig).bonds)

  match @touches.swap_remove(pointer) {
    some(:holding(stroke)) => {
      clock.stir()
      if desk.leaves_pins { return rubber.pin_stroke(stroke) }
      rubber.finish_stroke(stroke)
    }
    some(:tapping(tap)) => rubber.remove_pin(tap.pin)
    else => {}
  }

  true
}

pub fn cancel(pointer: Int) {
  claim identical(rubber.rig.sheets, (old rubber.rig).sheets)
    and identical(rubber.rig.bonds, (old rubber.rig).bonds)

  if @touches.swap_remove(pointer) is some(:holding(stroke)) {
    clock.stir()
    rubber.cancel_stroke(stroke)
  }
}

pub fn let_go_of_everything() {
  claim identical(rubber.rig.sheets, (old rubber.rig).sheets)
    and identical(rubber.rig.bonds, (old rubber.rig).bonds)

  for pointer in @touches.keys() { cancel(pointer) }
}

// The pointers on this sheet do nothing more, even as they're released.
internal fn forget_those_on(sheet: Ink) { @touches.retain((_, touch) => not touch.is_on(sheet)) }

// This is for another table, which no pointer has hold of.
internal fn start_afresh(is_touched: Bool) {
  @touches.clear()
  @is_touched = is_touched
}

internal fn strokes() -> List<Stroke> {
  @touches.values().filter_map(touch => if touch is :holding(stroke) { stroke } else { none })
}

// A button that's let go in another window is never reported.
task let_go_on_blur {
  loop {
    await Window.wait_for(["blur"])
    let_go_of_everything()
  }
}
