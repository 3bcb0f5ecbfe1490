// The desk's settings: the stack, the angles, the sheet in hand, the tool and the Cling slider.
import ../ink { Ink }
import ../playback
import ../ruling { Ruling }
import ../stack { Stack }
import ../thumb { Stickiness }
import ../tool { Tool }
import ./clock

pub const usual_stickiness = 6

// These are the present's, so they're kept from the views, which go by `playback.shown`.
internal var stack = Stack()
internal var ruling = Ruling.hairline

tested claim playback.timeline.present.still.ruling == @ruling
  and playback.timeline.present.still.lifted == @stack.lifted

pub var ink = Ink.black
pub var tool = Tool.pull
pub var leaves_pins = false
pub var stickiness: Stickiness = usual_stickiness

// Both are from the top down. A moment that's wound back to is stacked as the present is.
pub live order = @stack.order
pub live inks_on_show = @order.filter(ink => playback.shown.is_on_table(ink))

// Like a touch, this goes by the present, whichever moment is on show.
pub live has_a_sheet_in_hand = @stack.is_on_table(@ink)

// A sheet that's been lifted off the table is put back when it's chosen.
pub fn choose_ink(chosen: Ink) {
  @ink = chosen
  set_on_table(chosen, true)
}

pub fn set_on_table(which: Ink, is_on_table: Bool) {
  @stack.set_on_table(which, is_on_table)
  playback.retouch(if is_on_table { :put_back(which) } else { :lift(which) })
  @ink = @stack.in_hand(@ink)
}

pub fn choose_ruling(chosen: Ruling) {
  @ruling = chosen
  playback.retouch(:rule(chosen))
}

pub fn restack(from: Size, to: Size) { @stack.move(from, to) }
pub fn set_leaves_pins(leaves: Bool) { @leaves_pins = leaves }

pub fn set_stickiness(chosen: Stickiness) {
  claim @stickiness == chosen

  @stickiness = chosen
  clock.stir()
}

pub fn choose_tool(chosen: Tool) { @tool = chosen }

// Changes the settings that go with a table, and leaves the picture to its caller.
internal fn restore(take stack: Stack, ruling: Ruling, ink: Ink, stickiness: Stickiness) {
  claim identical(@stack, old stack) and @ruling == ruling
  claim @ink == ink and @stickiness == stickiness

  @stack = stack
  @ruling = ruling
  @ink = ink
  @stickiness = stickiness
}
