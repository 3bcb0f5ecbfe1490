// A close look at the dots under the pointer, and at the angle of each screen there.
import ./ink { Ink }
import ./mesh
import ./playback
import ./point { Point, point }
import ./proof_canvas { ProofCanvas }
import ./studio/desk
import ./studio/pointers

// How much of the print the loupe takes in.
const side = 50.0

// This is also where the keyboard takes hold.
pub var target = point(720.0, 250.0)

pub fn aim(at: Point) { @target = at.clamped(0.0, mesh.side) }

// A twist turns round the spot where it began, so the loupe stays there to show the angle.
pub fn follow(to: Point) {
  if not pointers.is_twisting { aim(to) }
}

fn angle_of(ink: Ink) -> F64 {
  playback.shown.sheets[Int(ink)].shape().angle_at(@target, playback.shown.ruling.angle(ink))
}

pub view Loupe() {
  live corner = (@target - point(side, side) / 2.0).clamped(0.0, mesh.side - side)

  <div class="loupe">
    <ProofCanvas
      surface={:loupe}
      inks={desk.inks_on_show}
      corner={@corner}
      side={side}
      aria-label="The dots under the pointer, magnified"
    />
  </div>
}

pub view AngleReadings() {
  <dl class="readings" aria-label="Angles under the loupe">
    for ink in Ink.all { <Reading ink={ink}/> }
  </dl>
}

view Reading(ink: Ink) {
  <div class="ink-{ink.name}">
    <dt>{ink.label}</dt>
    <dd class="number">
      if playback.shown.is_on_table(ink) { "{angle_of(ink).to_fixed(1)}°" } else { "lifted" }
    </dd>
  </div>
}
