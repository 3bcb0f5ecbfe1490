// The print itself, which is where the pointer takes hold.
import ./cling_marks { ClingMarks }
import ./keys
import ./loupe
import ./mesh
import ./playback
import ./point { Point, point }
import ./proof_canvas { ProofCanvas }
import ./rig { Mark }
import ./studio

fn position_of(event: PointerEvent) -> Point { point(event.x, event.y) * (mesh.side / event.width) }

fn touch(event: PointerEvent) {
  if event.button != 0 { return }
  loupe.aim(position_of(event))
  studio.touch(event.id, position_of(event))
}

fn move(event: PointerEvent) {
  studio.drag(event.id, position_of(event))
  loupe.follow(position_of(event))
}

// A long press or a Ctrl-click would open a menu, which swallows the release and strands the hand.
fn keep_menu_shut(event: PointerEvent) {
  if studio.is_touching { event.prevent_default() }
}

pub view Stage() {
  <div class="mat" id="print">
    <div
      class="stage tool-{studio.tool.name}"
      tabindex="0"
      role="application"
      aria-label="The print. Aim with the arrow keys, and press Space to take hold or let go."
      on.keydown={keys.work_the_print(event)}
      on.blur={keys.drop()}
    >
      <ProofCanvas
        surface={:stage}
        inks={studio.inks_on_show}
        class="print"
        aria-label="A scarlet macaw, printed in dots"
        on.pointerdown={touch(event)}
        on.pointermove={move(event)}
        on.pointerup={studio.lift(event.id)}
        on.contextmenu={keep_menu_shut(event)}
        on.pointercancel={studio.cancel(event.id)}
      />
      <div
        class="sight"
        style.left="{percent(loupe.target.x)}%"
        style.top="{percent(loupe.target.y)}%"
      ></div>

      // A frozen moment is shown bare, as it would be on a poster.
      if playback.is_frozen {
        <p class="frozen">"Frozen"</p>
      } else {
        <ClingMarks/>
        for hand in studio.hands { <Fingertip hand={hand}/> }
        for pin in studio.pins {
          if playback.shown.is_on_table(pin.ink) { <PinHead pin={pin}/> }
        }
      }
      if studio.inks_on_show.is_empty() {
        <p class="bare">"All four sheets are lifted. Choose one to put it back."</p>
      }
    </div>
  </div>
}

fn percent(length: F64) -> F64 { 100.0 * length / mesh.side }

view Fingertip(hand: Mark) {
  <div
    class="fingertip ink-{hand.ink.name}"
    style.left="{percent(hand.position.x)}%"
    style.top="{percent(hand.position.y)}%"
  ></div>
}

view PinHead(pin: Mark) {
  <button
    class="plain pin ink-{pin.ink.name}"
    style.left="{percent(pin.position.x)}%"
    style.top="{percent(pin.position.y)}%"
    aria-label="Pull out this {pin.ink.name} pin"
    on.click={studio.remove_pin(pin.id)}
  ></button>
}
