// The rig that's on the table, and what the views show of it.
import ../cling { Bond }
import ../ink { Ink }
import ../playback
import ../point { Point }
import ../reel { Backing }
import ../rig { Rig, is_smoothed }
import ../sheet { tick }
import ../tap { shown_heads }
import ../thumb
import ../tool { Stroke, Tool }
import ./clock
import ./desk

// A spot that has just come apart. Its freshness fades from 1 to 0.
pub data Tear { position: Point, freshness: F64 = 1.0 }

internal var rig = Rig()
pub var tears: List<Tear> = []

pub live clinging = @rig.clinging(desk.stack.on_table())
pub live clinging_in_hand = @rig.clinging([desk.ink])

pub live bonds_in_hand =
  @rig.bonds.all.count(bond => bond.upper == desk.ink or bond.lower == desk.ink)

pub live hands = @rig.located_hands()
pub live pins = @rig.located_pins()
pub live heads = shown_heads(@pins, playback.shown, playback.is_frozen)

// What's behind the present's picture.
pub fn backing() -> Frozen<Backing> {
  claim result.stickiness == desk.stickiness

  Frozen.of(Backing { layout: @rig.layout(), stickiness: desk.stickiness })
}

// Only this file can change the rig, so a pointer's stroke works on it through these.
internal fn begin_stroke(tool: Tool, ink: Ink, at: Point) -> Stroke {
  Stroke.begin(edit @rig, tool, ink, at)
}

internal fn follow_stroke(edit stroke: Stroke, to: Point) { stroke.follow(edit @rig, to) }
internal fn finish_stroke(stroke: Stroke) { stroke.finish(edit @rig) }
internal fn pin_stroke(stroke: Stroke) -> Bool { stroke.pin(edit @rig) }
internal fn cancel_stroke(stroke: Stroke) { stroke.cancel(edit @rig) }

// Nothing bonds while time is frozen, though the thumb goes on following its pointer.
internal fn rub(from: Point, to: Point) {
  claim if old playback.is_frozen { identical(@rig, old @rig) }

  if not playback.is_frozen { thumb.rub(edit @rig, desk.stack, from, to) }
}

pub fn remove_pin(id: Int) {
  claim identical(@rig.bonds, (old @rig).bonds)
  claim every i in 0..Ink.all.size {
    identical(@rig.sheets[i].pins, (old @rig).sheets[i].pins.filter(pin => pin.id != id))
  }

  @rig.remove_pin(id)
  clock.wake()
}

// setups.stet puts the table aside before it calls any of these, and shows the change afterward.
internal fn remove_all_pins() {
  claim identical(@rig.bonds, (old @rig).bonds)

  @rig.remove_all_pins()
}

internal fn smooth(ink: Ink) {
  claim is_smoothed(old @rig, @rig, ink)

  @rig.smooth(ink)
}

internal fn restore(take rig: Rig) {
  claim identical(@rig, old rig)

  @rig = rig
  @tears.clear()
}

const tear_seconds = 0.35

internal fn step() {
  for edit tear in @tears { tear.freshness -= tick / tear_seconds }
  @tears.retain(tear => tear.freshness > 0.0)
  for bond in step_rig() { @tears.push(Tear { position: bond.position(@rig.sheets) }) }
}

// Returns the bonds that gave way.
fn step_rig() -> List<Bond> {
  // It's the slider that says how much a bond will take.
  spec limit = thumb.cling_for(old desk.stickiness)
  claim identical(
    @rig.bonds.all,
    (old @rig).bonds.all.filter(bond => not (bond.pull((old @rig).sheets) > limit)),
  )

  @rig.step(thumb.cling_for(desk.stickiness))
}
