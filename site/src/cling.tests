import ./point { point }

fn flat_sheets() -> List<Sheet> { Ink.all.map(_ => Sheet()) }

// Cyan and magenta, pressed together at the middle node and the four that are 25 units from it.
fn five_bonds(sheets: [Sheet]) -> Bonds {
  var bonds = Bonds()
  bonds.press(sheets, (:cyan, :magenta), mesh.middle, 30.0)
  bonds
}

test "pressing bonds the nodes under the thumb, and pressing again adds nothing" {
  sheets = flat_sheets()
  var bonds = five_bonds(sheets)
  expect bonds.all.size == 5
  bonds.press(sheets, (:cyan, :magenta), mesh.middle, 30.0)
  expect bonds.all.size == 5
  bonds.press(sheets, (:magenta, :black), mesh.middle, 30.0)
  expect bonds.all.size == 10
}

test "a stretched sheet bonds to whatever rubber is under it now" {
  var sheets = flat_sheets()
  sheets[0].push(mesh.place_at(mesh.middle), point(8.0, 0.0))
  var bonds = Bonds()
  bonds.press(sheets, (:cyan, :magenta), mesh.middle, 12.0)
  [bond] = bonds.all else panic("only the middle spot is under the thumb")

  // The cell to the left is now 33 units wide, and the middle of the print is 25 units into it.
  expect Sheet().shape
      .position_of(bond.upper_place)
      .distance_to(point(475.0 + 25.0 * 25.0 / 33.0, 500.0))
    < 1e-6
  expect Sheet().shape.position_of(bond.lower_place) == mesh.middle
}

test "a bond holds a pull that equals its cling, and only the one that's pulled harder parts" {
  var sheets = flat_sheets()
  var bonds = five_bonds(sheets)
  sheets[0].push(mesh.place_at(mesh.middle), point(3.0, 4.0))
  expect bonds.part(sheets, 5.0).is_empty()
  expect bonds.part(sheets, 4.99).map(bond => bond.position(sheets)) == [point(503.0, 504.0)]
  expect bonds.all.size == 4
}

test "closing a bond brings both sheets halfway" {
  var sheets = flat_sheets()
  bonds = five_bonds(sheets)
  place = mesh.place_at(mesh.middle)
  sheets[0].push(place, point(4.0, 0.0))
  bonds.close(edit sheets)
  expect sheets.map(sheet => sheet.shape.position_of(place).x) == [502.0, 502.0, 500.0, 500.0]
}

test "bonds include those that are left when some part, but none that are pressed later" {
  var sheets = flat_sheets()
  before = five_bonds(sheets)
  var after = five_bonds(sheets)
  expect before.includes(after) and before.includes(Bonds())
  sheets[0].push(mesh.place_at(mesh.middle), point(3.0, 4.0))
  expect after.part(sheets, 1.0).size == 1
  expect before.includes(after) and not after.includes(before)
  after.press(sheets, (:magenta, :black), mesh.middle, 12.0)
  expect after.all.size == 5 and not before.includes(after)
}

// The outermost bonds are 25 units from the frame, which is too near for the proof of `Bond.close`.
test "closing a bond makes its ends meet all along the four edges, whichever is pulled and how" {
  set_time_limit(2m)
  (pulled, by) = (each(0, 1), point(each(-6.0, 6.0), each(-8.0, 8.0)))
  flat = flat_sheets()
  spots = mesh.Shape.flat().nodes.filter(spot => {
    spot == spot.clamped(25.0, 975.0) and spot != spot.clamped(100.0, 900.0)
  })

  expect spots.size == 39 * 39 - 33 * 33
  for spot in spots {
    var sheets = copy flat, bonds = Bonds()
    bonds.press(sheets, (:cyan, :magenta), spot, 1.0)
    sheets[pulled].push(mesh.place_at(spot), by)
    bonds.close(edit sheets)
    for sheet in sheets[..2] {
      expect sheet.shape.position_of(mesh.place_at(spot)).distance_to(spot + by / 2.0) < 1e-6
    }
  }
}
