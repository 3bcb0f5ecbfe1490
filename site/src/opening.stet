// Makes a rig from a study's layout.
import ./cling { Bonds }
import ./ink { Ink }
import ./layout { Layout }
import ./motion { move_sheets }
import ./rig { Rig, ids_are_distinct }
import ./sheet { Pin, Sheet }

// The rubber starts from rest.
pub fn laid_out(layout: Layout, cling: F64) -> Rig {
  require layout.fits_the_frame()
  claim is_laid_out_as(result, layout)

  var sheets = layout.sheets.map(tracing => Sheet.stretched_to(tracing.shape()))
  for at, pin in layout.pins {
    invariant ids_are_distinct(sheets)
    invariant every sheet in sheets {
      every it in sheet.pins { it.id <= at }
    }

    sheets[Int(pin.ink)].add_pin(Pin { id: at + 1, place: pin.place, grip: pin.grip })
  }

  bonds = Bonds.from_before(layout.bonds)
  brace(edit sheets, bonds.that_hold(sheets, cling))
  Rig.of(sheets, bonds, layout.pins.size + 1)
}

// Whether a rig has just a layout's shapes, pins and bonds, and no hands.
pub spec fn is_laid_out_as(rig: Rig, layout: Layout) -> Bool {
  rig.hands.is_empty()
    and identical(rig.bonds.all, layout.bonds)
    and rig.sheets.sum(sheet => sheet.pins.size) == layout.pins.size
    and every i in 0..Ink.all.size { rig.sheets[i].shape == layout.sheets[i].shape() }
    and every kept in layout.pins {
      any pin in rig.sheets[Int(kept.ink)].pins {
        identical(pin.place, kept.place) and identical(pin.grip, kept.grip)
      }
    }
}

// Rubber that strains at a bond or at the frame has a speed even when it's still, which each tick
// takes back. Without that it would twitch by several units. So this tries ticks on a copy, and
// keeps the part of each speed that moved nothing, until that stops changing.
fn brace(edit sheets: [Sheet], bonds: Bonds) {
  claim every i in 0..sheets.size {
    identical(sheets[i].shape, old sheets[i].shape)
      and identical(sheets[i].pins, old sheets[i].pins)
  }

  for _ in 0..most_trials {
    var trial: List<Sheet> = copy sheets, change = 0.0
    move_sheets(edit trial, bonds, Map())
    for i, edit sheet in sheets { change = max(change, sheet.take_strain_from(trial[i])) }
    if change < 0.1 { return }
  }
}

// Bonds take two trials. Rubber at the frame takes as long as drag needs to steady its speed.
const most_trials = 240
