// Offers back what has just been cleared from the table.
import widgets/toasts
import ../rig { Rig }
import ./rubber
import ./setups { Setup }

pub type Loss = pins | pins_and_cling

// Bringing work back clears whatever was made meanwhile, so that's offered back in its turn.
pub fn offer_back(take cleared: Setup, first_loss: Loss) {
  var is_redo = false
  loop {
    // The cling outlasts pulling out the pins, so it only counts if some of it has really gone.
    loss: Loss = if first_loss == :pins and rubber.rig.bonds.includes(cleared.rig.bonds) {
      :pins
    } else {
      :pins_and_cling
    }

    // Likewise, the pins of the other sheets outlast smoothing one.
    pins = pins_lost(cleared.rig, rubber.rig)
    has_lost_work = if loss == :pins { pins > 0 } else { cleared.has_work() }

    // What a trick left by itself isn't worth asking about.
    if not (has_lost_work and cleared.is_touched) { return }

    words = notice(loss, is_redo, pins)
    if not await toasts.show_with_button(words, if is_redo { "Redo" } else { "Undo" }) { return }
    cleared = setups.swap_in(cleared)
    is_redo = not is_redo
  }
}

// Counts the pins, in or on their way, that `before` has and `after` doesn't.
fn pins_lost(before: Rig, after: Rig) -> Int {
  left = after.all_pins()
  before.all_pins().count(((ink, pin)) => {
    // Two rigs may give one id to different pins. One that's on its way has no final pose yet.
    is_on_its_way = before.hands.has(pin.id) or after.hands.has(pin.id)
    not left.any(((other_ink, other)) => {
      (ink, pin.id, pin.place) == (other_ink, other.id, other.place)
        and (is_on_its_way or pin.grip.pose == other.grip.pose)
    })
  })
}

table notice(loss: Loss, is_redo: Bool, pins: Int) -> Text {
  :pins           | false | _ => "{pins.with_noun("pin was", "pins were")} pulled out."
  :pins           | true  | _ => "Undo pulled out your newer pins."
  :pins_and_cling | false | _ => "The pins and cling were cleared."
  :pins_and_cling | true  | _ => "Undo cleared your newer pins and cling."
}
