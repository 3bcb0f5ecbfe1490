import ./rig { run }

test "the peel drags the pressed face along at first, and then black comes away" {
  var rig = Trick.peel.set_up()
  cling = thumb.cling_for(6)
  expect run(edit rig, 1.0, cling: cling) == 0
  expect rig.sheets[Int(Ink.cyan)].shape.nodes[14 * 41 + 18].distance_to(point(450.0, 350.0)) > 40.0
  _ = run(edit rig, 3.0, cling: cling)
  expect rig.clinging([:black]).is_empty()
}

test "every trick's hands leave by themselves" {
  var rig = each(Trick.ripples, Trick.rosettes, Trick.bands, Trick.strum, Trick.peel).set_up()
  _ = run(edit rig, 4.1)
  expect rig.hands.is_empty()
}
