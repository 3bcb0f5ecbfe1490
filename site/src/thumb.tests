import ./mesh
import ./point { point }

test "one press bonds each sheet to the next at the 37 nodes under the thumb" {
  var rig = Rig()
  rub(edit rig, Stack(), mesh.middle, mesh.middle)
  expect rig.bonds.all.size == 3 * 37
}

test "a lifted sheet isn't pressed, and its neighbors meet" {
  var rig = Rig(), stack = Stack()
  stack.set_on_table(:magenta, false)
  stack.set_on_table(:black, false)
  rub(edit rig, stack, mesh.middle, mesh.middle)
  expect rig.bonds.all.size == 37
  expect rig.bonds.all.all(bond => bond.upper == :cyan and bond.lower == :yellow)
}

test "a quick rub leaves no gaps" {
  var rig = Rig()
  rub(edit rig, Stack(), point(100.0, 500.0), point(900.0, 500.0))
  for x in 100..=900 by 25 {
    expect rig.bonds.all.any(bond => bond.position(rig.sheets) == point(F64(x), 500.0))
  }
}
