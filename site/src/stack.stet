// The order in which the sheets lie on the table, and which of them have been lifted off it.
import ./ink { Ink }

// The order runs from the top down.
pub type Stack { pub readonly order: List<Ink>, pub readonly lifted: Set<Ink> }
  // No sheet is ever lost or doubled.
  claim is_permutation(@order, Ink.all)

pub fn Stack.new() -> Stack { Stack { order: Ink.all, lifted: Set<Ink>() } }

// It's none unless the order has each sheet once.
pub fn Stack.of(take order: List<Ink>, take lifted: Set<Ink>) -> Stack? {
  claim (result is not none) == is_permutation(old order, Ink.all)
  claim if result is some(stack) {
    stack.order == old order and identical(stack.lifted, old lifted)
  }

  if order.size == Ink.all.size and Ink.all.all(ink => order.has(ink)) {
    Stack { order, lifted }
  } else {
    none
  }
}

pub fn Stack.is_on_table(self, ink: Ink) -> Bool { not @lifted.has(ink) }

// The sheets that print, from the top down.
pub fn Stack.on_table(self) -> List<Ink> { @order.filter(ink => @is_on_table(ink)) }

// A lifted sheet gives up its place in the hand to the lowest that's on the table, if there is one.
pub fn Stack.in_hand(self, wanted: Ink) -> Ink {
  if @is_on_table(wanted) { wanted } else { @on_table().last() else wanted }
}

pub fn Stack.set_on_table(edit self, ink: Ink, is_on_table: Bool) {
  if is_on_table { @lifted.swap_remove(ink) } else { @lifted.add(ink) }
}

pub fn Stack.with_lifted(self, take lifted: Set<Ink>) -> Stack { Stack { order: @order, lifted } }

// Slides the sheet at one place in the order to another.
pub fn Stack.move(edit self, from: Size, to: Size) {
  require from < @order.size, to < @order.size

  ink = @order.remove(from)
  @order.insert(to, ink)
}

// The pairs of sheets that touch, with the upper one first.
pub fn Stack.touching(self) -> List<(Ink, Ink)> {
  claim every pair in result {
    @is_on_table(pair.0) and @is_on_table(pair.1) and pair.0 != pair.1
  }

  inks = @on_table()
  var pairs = List<(Ink, Ink)>()
  for i in 1..inks.size { pairs.push((inks[i - 1], inks[i])) }
  pairs
}
