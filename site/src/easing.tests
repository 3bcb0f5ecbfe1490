// The sheets are smoothed in smoothing.tests, which compares them with this.
import ./rig { Rig }

// A plain model of how much cling Smooth may part, which is what gives way if the sheets are just
// left to come to rest under more drag. The rig can have no hands.
pub fn parted_under_drag(rig: Rig, ink: Ink, cling: F64, ticks: Int) -> Int {
  var sheets = rig.sheets, bonds = rig.bonds, parted = 0, is_flat = false
  for pin in rig.sheets[Int(ink)].pins { sheets[Int(ink)].remove_pin(pin.id) }
  for _ in 0..ticks {
    is_flat = is_flat or lay_flat(edit sheets, bonds, Map(), ink)
    parted += bonds.part(sheets, cling).size
    before = sheets.map(sheet => sheet.shape)
    move_sheets(edit sheets, bonds, Map())
    for it in bonds.joined_to([ink]) { _ = sheets[Int(it)].calm(before[Int(it)]) }
  }

  parted
}
