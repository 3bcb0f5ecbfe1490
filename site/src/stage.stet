// The print itself, which is where the pointer takes hold.
import ./mesh
import ./point { Point, point }
import ./proof_canvas { ProofCanvas }
import ./studio

fn position_of(event: PointerEvent) -> Point { point(event.x, event.y) * (mesh.side / event.width) }

pub view Stage() {
  <div class="mat">
    <div class="stage tool-{studio.tool.name}">
      <ProofCanvas
        surface={:stage}
        inks={studio.stack.on_table()}
        class="print"
        aria-label="A scarlet macaw, printed in dots"
        on.pointerdown={if event.button == 0 { studio.touch(event.id, position_of(event)) }}
        on.pointermove={studio.drag(event.id, position_of(event))}
        on.pointerup={studio.lift(event.id)}
        on.pointercancel={studio.cancel(event.id)}
      />
      if studio.stack.on_table().is_empty() {
        <p class="bare">"All four sheets are lifted. Choose one to put it back."</p>
      }
    </div>
  </div>
}
