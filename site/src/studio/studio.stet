// The state of the studio.
import widgets/toasts
import ../cling { Bond }
import ../ink { Ink }
import ../mesh
import ../opening
import ../playback
import ../point { Point }
import ../reel { Backing, Still }
import ../rig { Rig, is_smoothed }
import ../ruling { Ruling }
import ../sheet { tick }
import ../stack { Stack }
import ../study { Study, Work }
import ../tap { Leeway, Tap, head_under, shown_heads }
import ../thumb { Stickiness }
import ../tool { Stroke, Tool, most_pins }
import ../trick { Trick }
import ./clock
import ./desk

// What a pointer that's down is doing.
type Touch = holding(Stroke) | pressing(at: Point) | tapping(Tap)

fn Touch.tool(self) -> Tool {
  match self {
    :holding(stroke) => stroke.tool
    :pressing(_) => :press
    :tapping(tap) => tap.tool
  }
}

// Whether it has hold of this sheet, or will have if it strays.
fn Touch.is_on(self, sheet: Ink) -> Bool {
  match self {
    :holding(stroke) => stroke.ink == sheet
    :pressing(_) => false
    :tapping(tap) => tap.tool != :press and tap.ink == sheet
  }
}

// A spot that has just come apart. Its freshness fades from 1 to 0.
pub data Tear { position: Point, freshness: F64 = 1.0 }

internal var rig = Rig()
var touches = Map<Int, Touch>()
var is_touched = false

pub var tears: List<Tear> = []

pub live clinging = @rig.clinging(desk.stack.on_table())
pub live clinging_in_hand = @rig.clinging([desk.ink])

pub live bonds_in_hand =
  @rig.bonds.all.count(bond => bond.upper == desk.ink or bond.lower == desk.ink)

pub live is_touching = not @touches.is_empty()
pub live is_twisting = @touches.any((_, it) => it.tool() == :twist)
pub live hands = @rig.located_hands()
pub live pins = @rig.located_pins()
pub live heads = shown_heads(@pins, playback.shown, playback.is_frozen)

// What's behind the present's picture.
pub fn backing() -> Frozen<Backing> {
  Frozen.of(Backing { layout: @rig.layout(), stickiness: desk.stickiness })
}

pub fn is_down(pointer: Int) -> Bool { @touches.has(pointer) }

// A twist may go on past the frame, where anything else stops.
pub fn within_reach(pointer: Int, to: Point) -> Point {
  some(:holding(stroke)) = @touches.get(pointer) else return to.clamped(0.0, mesh.side)
  stroke.within_reach(to)
}

// A mouse or a finger goes down, on a pin's head or on bare print.
pub fn put_down(pointer: Int, at: Point, leeway: Leeway) {
  // It's a tap only on a head that's shown, and then it has bonded nothing.
  claim if @touches.get(pointer) is some(:tapping(tap)) {
    not (old playback.is_frozen)
      and identical(tap.start, at)
      and identical(tap.stray, leeway.stray)
      and identical(@rig.bonds, (old @rig).bonds)
      and any pin in old @pins {
        pin.id == tap.pin
          and (old playback.timeline).shown().is_on_table(pin.ink)
          and pin.position.distance_to(at) <= leeway.head
      }
  }

  head = head_under(@heads, at, leeway) else return touch(pointer, at)
  cancel(pointer)
  @touches[pointer] =
    :tapping(Tap { pin: head.id, start: at, stray: leeway.stray, tool: desk.tool, ink: desk.ink })
}

pub fn touch(pointer: Int, at: Point) {
  claim @touches.get(pointer) is not some(:tapping(_))

  cancel(pointer)
  if not desk.stack.is_on_table(desk.ink) { return }
  playback.resume()
  begin(pointer, at, desk.tool, desk.ink)
}

fn begin(pointer: Int, at: Point, with_tool: Tool, sheet: Ink) {
  clock.stir()
  @is_touched = true
  if with_tool == :press {
    @touches[pointer] = :pressing(at)
    rub(at, at)
  } else {
    @touches[pointer] = :holding(Stroke.begin(edit @rig, with_tool, sheet, at))
  }
}

// Every pointer that's on a head goes on as it would on bare print.
pub fn rule_out_taps() {
  for pointer, touch in copy @touches {
    if touch is :tapping(tap) { begin(pointer, tap.start, tap.tool, tap.ink) }
  }
}

pub fn drag(pointer: Int, to: Point) {
  // A tap that strays is a drag, and a drag never turns into a tap.
  claim if @touches.get(pointer) is some(:tapping(tap)) {
    identical((old @touches).get(pointer), some(Touch.tapping(tap)))
      and to.distance_to(tap.start) <= tap.stray
      and identical(@rig, old @rig)
  }

  if @touches.get(pointer) is some(:tapping(tap)) and not tap.allows(to) {
    begin(pointer, tap.start, tap.tool, tap.ink)
  }

  edit touch = @touches.get(pointer) else return
  match edit touch {
    :holding(stroke) => stroke.follow(edit @rig, to)
    :pressing(at) => {
      rub(at, to)
      at = to
    }
    :tapping(_) => {}
  }
}

// Nothing bonds while time is frozen, though the thumb goes on following its pointer.
fn rub(from: Point, to: Point) {
  claim if old playback.is_frozen { identical(@rig, old @rig) }

  if not playback.is_frozen { thumb.rub(edit @rig, desk.stack, from, to) }
}

pub fn release(pointer: Int) {
  if not end_touch(pointer) {
    toasts.show("All {most_pins} pins are in. Click one to pull it out.")
  }
}

// Returns false if it was to leave a pin, and none is left.
fn end_touch(pointer: Int) -> Bool {
  // A tap pulls out the pin that it began on, and no other touch pulls out any.
  claim every i in 0..Ink.all.size {
    if (old @touches).get(pointer) is some(:tapping(tap)) {
      identical(@rig.sheets[i].pins, (old @rig).sheets[i].pins.filter(pin => pin.id != tap.pin))
    } else {
      identical(@rig.sheets[i].pins, (old @rig).sheets[i].pins)
    }
  }

  claim identical(@rig.bonds, (old @rig).bonds)

  match @touches.swap_remove(pointer) {
    some(:holding(stroke)) => {
      clock.stir()
      if desk.leaves_pins { return stroke.pin(edit @rig) }
      stroke.finish(edit @rig)
    }
    some(:tapping(tap)) => remove_pin(tap.pin)
    else => {}
  }

  true
}

pub fn cancel(pointer: Int) {
  claim identical(@rig.sheets, (old @rig).sheets) and identical(@rig.bonds, (old @rig).bonds)

  if @touches.swap_remove(pointer) is some(:holding(stroke)) {
    clock.stir()
    stroke.cancel(edit @rig)
  }
}

pub fn let_go_of_everything() {
  claim identical(@rig.sheets, (old @rig).sheets) and identical(@rig.bonds, (old @rig).bonds)

  for pointer in @touches.keys() { cancel(pointer) }
}

pub fn remove_pin(id: Int) {
  claim identical(@rig.bonds, (old @rig).bonds)
  claim every i in 0..Ink.all.size {
    identical(@rig.sheets[i].pins, (old @rig).sheets[i].pins.filter(pin => pin.id != id))
  }

  @rig.remove_pin(id)
  clock.wake()
}

// Returns the table as it was, with all its pins still in it.
pub fn remove_all_pins() -> Setup {
  claim any setup() returned kept { identical(kept, result) }
  claim identical(result.rig.sheets, (old @rig).sheets) and identical(@rig.bonds, (old @rig).bonds)

  pinned = setup()
  @rig.remove_all_pins()
  clock.wake()
  pinned
}

// Smooths the sheet in hand, if there is one, and returns the table as it was.
pub fn smooth() -> Setup {
  // The table is put aside first, with every pin still in it.
  claim any setup() returned kept { identical(kept, result) }
  claim identical(result.rig.sheets, (old @rig).sheets)
    and identical(result.rig.bonds, (old @rig).bonds)
  claim identical(result.stack, desk.stack) and result.ruling == desk.ruling
  claim result.ink == desk.ink and result.stickiness == desk.stickiness

  spec is_at_rest = not (old clock.is_moving)
    and (old @rig).hands.is_empty()
    and (old @rig).sheets[Int(old desk.ink)].pins.is_empty()
  claim if (old desk.stack).is_on_table(old desk.ink) and not is_at_rest {
    is_smoothed(old @rig, @rig, old desk.ink)
  } else {
    identical(@rig, old @rig)
  }

  // The picture before is a moment, or will be once the print moves on.
  spec seen = (old playback.timeline).last_seen()
  claim if (old desk.stack).is_on_table(old desk.ink) and not is_at_rest {
    playback.timeline.owed() == seen or playback.timeline.reel.ends_with(seen)
  }

  claim playback.is_frozen == (old playback.is_frozen and not desk.stack.is_on_table(desk.ink))
  claim identical(desk.stack, old desk.stack)
    and desk.ruling == old desk.ruling
    and desk.ink == old desk.ink
  claim desk.tool == old desk.tool
    and desk.leaves_pins == old desk.leaves_pins
    and desk.stickiness == old desk.stickiness

  before = setup()
  if not desk.has_a_sheet_in_hand { return before }

  // Rubber at rest is as flat as it will lie, and stirring it could only change a rounding.
  if not clock.is_moving and @rig.hands.is_empty() and @rig.sheets[Int(desk.ink)].pins.is_empty() {
    playback.resume()
    return before
  }

  @touches.retain((_, touch) => not touch.is_on(desk.ink))
  @rig.smooth(desk.ink)
  cut_to_the_table()
  before
}

// Everything that starting over replaces.
pub data Setup {
  rig: Rig,
  stack: Stack = Stack(),
  ruling: Ruling = :hairline,
  ink: Ink = :black,
  stickiness: Stickiness = desk.usual_stickiness,
  is_touched: Bool = false,
}

pub fn Setup.has_work(self) -> Bool { @rig.pin_count() > 0 or not @rig.bonds.all.is_empty() }

pub fn pins_gone_from(other: Setup) -> Int { other.rig.pins_missing_from(@rig) }
pub fn has_the_cling_of(other: Setup) -> Bool { @rig.bonds.includes(other.rig.bonds) }

fn setup() -> Setup {
  claim identical(result.rig.sheets, (old @rig).sheets)
    and identical(result.rig.bonds, (old @rig).bonds)
  claim identical(result.stack, desk.stack) and result.ruling == desk.ruling
  claim result.ink == desk.ink and result.stickiness == desk.stickiness
  claim result.is_touched == @is_touched

  // No pointer would ever let go of a hand that was brought back, so the copy's are all let go.
  var kept = @rig
  for _, touch in @touches {
    if touch is :holding(stroke) { stroke.cancel(edit kept) }
  }

  Setup {
    rig: kept,
    stack: desk.stack,
    ruling: desk.ruling,
    ink: desk.ink,
    stickiness: desk.stickiness,
    is_touched: @is_touched,
  }
}

fn restore(setup: Setup) {
  claim identical(@rig, setup.rig)
    and identical(desk.stack, setup.stack)
    and desk.ruling == setup.ruling
  claim desk.ink == setup.ink
    and desk.stickiness == setup.stickiness
    and @is_touched == setup.is_touched

  @touches.clear()
  @tears.clear()
  @rig = setup.rig
  desk.restore(setup.stack, setup.ruling, setup.ink, setup.stickiness)
  @is_touched = setup.is_touched
  cut_to_the_table()
}

// Shows a change that was made at a stroke, and keeps the picture before it as a moment.
fn cut_to_the_table() {
  // This comes before waking, so that a present that was changed out of sight isn't kept.
  playback.cut_to(Still {
    sheets: @rig.snapshots(),
    ruling: desk.ruling,
    lifted: desk.stack.lifted,
  })

  clock.wake()
}

// Puts a setup on the table, and returns the one that was there.
pub fn swap_in(next: Setup) -> Setup {
  claim any setup() returned cleared { identical(cleared, result) }
  claim before restore(restored) { setup returned _ and identical(restored, next) }
  claim setup.calls.size == 1 and restore.calls.size == 1

  cleared = setup()
  restore(next)
  cleared
}

pub fn start_over() -> Setup {
  swap_in(Setup { rig: Rig(), ruling: desk.ruling, ink: desk.ink, stickiness: desk.stickiness })
}

pub fn perform(trick: Trick) -> Setup { swap_in(Setup { rig: trick.set_up() }) }

// A moment that's wound back to has its own backing, and is stacked as the present is.
pub fn work_on_show() -> Work {
  claim if playback.timeline.past_backing() is some(past) {
    identical(result.layout, past.layout) and result.stickiness == past.stickiness
  } else {
    result.stickiness == desk.stickiness
      and any Rig.layout(laid) returned layout {
        identical(laid, @rig) and identical(layout, result.layout)
      }
  }

  claim result.ruling == playback.timeline.shown().ruling
    and identical(result.stack.lifted, playback.timeline.shown().lifted)
    and result.stack.order == desk.stack.order
  claim if result.stack.is_on_table(desk.ink) { result.ink == desk.ink }

  behind = playback.timeline.past_backing() else backing()
  stacked = desk.stack.with_lifted(playback.shown.lifted)
  Work {
    layout: behind.layout,
    stickiness: behind.stickiness,
    ruling: playback.shown.ruling,
    stack: stacked,
    ink: stacked.in_hand(desk.ink),
  }
}

// Puts a study on the table with time frozen, and returns the setup that was there.
pub fn open(chosen: Study) -> Setup {
  claim opening.is_laid_out_as(@rig, chosen.work.layout)
    and desk.stickiness == chosen.work.stickiness
  claim identical(desk.stack, chosen.work.stack)
    and desk.ruling == chosen.work.ruling
    and desk.ink == chosen.work.ink
  claim playback.is_frozen and @is_touched
  claim any swap_in(_) returned replaced { identical(replaced, result) }

  work = chosen.work
  cleared = swap_in(Setup {
    rig: opening.laid_out(work.layout, thumb.cling_for(work.stickiness)),
    stack: work.stack,
    ruling: work.ruling,
    ink: work.ink,
    stickiness: work.stickiness,
    is_touched: true,
  })

  playback.freeze()
  cleared
}

// A button that's let go in another window is never reported.
task let_go_on_blur {
  loop {
    await Window.wait_for(["blur"])
    let_go_of_everything()
  }
}

const tear_seconds = 0.35

internal fn step() {
  for edit tear in @tears { tear.freshness -= tick / tear_seconds }
  @tears.retain(tear => tear.freshness > 0.0)
  for bond in step_rig() { @tears.push(Tear { position: bond.position(@rig.sheets) }) }
}

// Returns the bonds that gave way.
fn step_rig() -> List<Bond> {
  // It's the slider that says how much a bond will take.
  spec limit = thumb.cling_for(old desk.stickiness)
  claim identical(
    @rig.bonds.all,
    (old @rig).bonds.all.filter(bond => not (bond.pull((old @rig).sheets) > limit)),
  )

  @rig.step(thumb.cling_for(desk.stickiness))
}
