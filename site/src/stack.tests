test "a sheet slides to a new place, and the others keep their order" {
  var stack = Stack()
  stack.move(0, 2)
  expect stack.order == [:magenta, :yellow, :cyan, :black]
  stack.move(3, 0)
  expect stack.order == [:black, :magenta, :yellow, :cyan]
}

test "lifting a sheet lets its neighbors touch" {
  var stack = Stack()
  expect stack.touching() == [(:cyan, :magenta), (:magenta, :yellow), (:yellow, :black)]
  stack.set_on_table(:magenta, false)
  expect stack.touching() == [(:cyan, :yellow), (:yellow, :black)]
  stack.set_on_table(:magenta, true)
  expect stack.on_table() == Ink.all
}

test "nothing touches on an empty table" {
  var stack = Stack()
  for ink in Ink.all { stack.set_on_table(ink, false) }
  expect stack.touching().is_empty()
}
