// The print itself, which is where the pointer takes hold.
import browser
import ./cling_marks { ClingMarks }
import ./hand { is_by_the_print }
import ./keys
import ./loupe
import ./mesh
import ./playback
import ./point { Point, point }
import ./proof_canvas { ProofCanvas }
import ./rig { Located }
import ./studio/desk
import ./studio/pointers
import ./studio/rubber
import ./tap { Pointer, head_pixels }

fn position_of(event: PointerEvent) -> Point { point(event.x, event.y) * (mesh.side / event.width) }

fn hear_pointer_down(event: PointerEvent) {
  // A head can stick out over the frame, and a browser gives it a touch that just misses that.
  if event.button != 0 or not is_by_the_print(position_of(event)) { return }
  pointer: Pointer = if event.touch or event.pen { :finger } else { :mouse }
  loupe.aim(position_of(event))
  pointers.mouse_or_finger_down(
    event.id,
    position_of(event),
    pointer.leeway(mesh.side / event.width),
  )
}

fn hear_pointer_move(event: PointerEvent) {
  pointers.drag(event.id, position_of(event))
  loupe.follow(position_of(event))
}

// A long press or a Ctrl-click would open a menu, which swallows the release and strands the hand.
// Neither is a tap.
fn keep_menu_shut(event: PointerEvent) {
  if pointers.is_touching { event.prevent_default() }
  pointers.rule_out_taps()
}

// This is for the keyboard. A browser's click from a pointer can't be trusted, since it also ends a
// drag, and goes to a head that has appeared under a finger since that went down.
fn pull_out_by_key(event: PointerEvent, pin: Int) {
  if event.click_count == 0 { rubber.remove_pin(pin) }
}

// If a drag left the focus on a head, Space would pull out its pin.
fn focus_the_print(event: PointerEvent) {
  event.prevent_default()
  if document.get_element_by_id("stage") is some(stage) { stage.focus(prevent_scroll: true) }
}

pub view Stage() {
  <div class="mat" id="print">
    <div
      id="stage"
      class="stage tool-{desk.tool.name}"
      tabindex="0"
      role="application"
      aria-label="The print. Aim with the arrow keys, and press Space to take hold or let go."
      on.keydown={keys.work_the_print(event)}
      on.blur={keys.drop()}
      on.pointerdown={hear_pointer_down(event)}
      on.pointermove={hear_pointer_move(event)}
      on.pointerup={pointers.release(event.id)}
      on.contextmenu={keep_menu_shut(event)}
      on.pointercancel={pointers.cancel(event.id)}
    >
      <ProofCanvas
        surface={:stage}
        inks={desk.inks_on_show}
        class="print"
        aria-label="A scarlet macaw, printed in dots"
      />
      <div
        class="sight"
        style.left="{percent(loupe.target.x)}%"
        style.top="{percent(loupe.target.y)}%"
      ></div>

      // A frozen moment is shown bare, as it would be on a poster.
      if playback.is_frozen {
        <p class="frozen">"Frozen"</p>
      } else {
        <ClingMarks/>
        for hand in rubber.hands { <Fingertip hand={hand}/> }
      }
      for pin in rubber.heads { <PinHead pin={pin}/> }
      if desk.inks_on_show.is_empty() {
        <p class="bare">"All four sheets are lifted. Choose one to put it back."</p>
      }
    </div>
  </div>
}

fn percent(length: F64) -> F64 { 100.0 * length / mesh.side }

view Fingertip(hand: Located) {
  <div
    class="fingertip ink-{hand.ink.name}"
    style.left="{percent(hand.position.x)}%"
    style.top="{percent(hand.position.y)}%"
  ></div>
}

view PinHead(pin: Located) {
  <button
    class="plain pin ink-{pin.ink.name}"
    style.left="{percent(pin.position.x)}%"
    style.top="{percent(pin.position.y)}%"
    style.width="{head_pixels}px"
    style.height="{head_pixels}px"
    aria-label="Pull out this {pin.ink.name} pin"
    on.mousedown={focus_the_print(event)}
    on.click={pull_out_by_key(event, pin.id)}
  ></button>
}
