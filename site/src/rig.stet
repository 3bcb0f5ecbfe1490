// The four sheets on their frame, with the hands that hold them and the bonds between them.
import ./cling { Bond, Bonds }
import ./easing { Easing, is_spared }
import ./grip { Pose }
import ./hand { Hand, Hold, Leaving, usual_pace }
import ./ink { Ink }
import ./layout { KeptPin, Layout, Tracing }
import ./motion { move_sheets }
import ./point { Point }
import ./sheet { Pin, Sheet, pins_held, tick }
import ./snapshot { Snapshot }

// The sheets are in the order of `Ink.all`. A hand that leaves a pin passes its id on to it.
pub type Rig {
  pub readonly sheets: List<Sheet>,
  pub readonly bonds: Bonds,
  pub readonly hands: Map<Int, Hand>,
  next_id: Int,
  easing: Easing = Easing(),
}
  claim @sheets.size == Ink.all.size
  // Nothing but a tick takes a bond away.
  claim every method except [step] {
    @bonds.all.size >= old @bonds.all.size
      and identical(@bonds.all[..old @bonds.all.size], old @bonds.all[..])
  }
  // A pin holds until it's pulled out.
  claim every method except [remove_pin, remove_all_pins, smooth] {
    every i in 0..Ink.all.size { keeps_pins((old @sheets)[i], @sheets[i]) }
  }
  // No two pins have the same id, so pulling one out takes no other with it.
  claim ids_are_distinct(@sheets)
  claim every sheet in @sheets {
    every pin in sheet.pins { pin.id < @next_id and not @hands.has(pin.id) }
  }
  claim every id, _ in @hands { id < @next_id }

// Whether each pin of `before` is still in `after`, with the rubber under it exactly where it was.
spec fn keeps_pins(before: Sheet, after: Sheet) -> Bool {
  after.pins.size >= before.pins.size and every k, pin in before.pins {
    identical(after.pins[k], pin)
      and identical(after.shape.position_of(pin.place), before.shape.position_of(pin.place))
  }
}

pub spec fn ids_are_distinct(sheets: [Sheet]) -> Bool {
  every i in 0..sheets.size {
    every j in 0..sheets.size {
      every a, first in sheets[i].pins {
        every b, second in sheets[j].pins { first.id != second.id or (i == j and a == b) }
      }
    }
  }
}

pub fn Rig.new() -> Rig {
  Rig { sheets: Ink.all.map(_ => Sheet()), bonds: Bonds(), hands: Map(), next_id: 1 }
}

// A rig that no hand is on. Its pins are numbered below `next_id`.
pub fn Rig.of(take sheets: List<Sheet>, take bonds: Bonds, next_id: Int) -> Rig {
  proved require sheets.size == Ink.all.size and ids_are_distinct(sheets)
  proved require every sheet in sheets {
    every pin in sheet.pins { pin.id < next_id }
  }

  Rig { sheets, bonds, hands: Map(), next_id }
}

// The pins that are in, and then those that are on their way, each with its sheet.
pub fn Rig.all_pins(self) -> List<(Ink, Pin)> {
  claim result.size == pins_spoken_for(self)

  put_in = Ink.all.flat_map(ink => @sheets[Int(ink)].pins.map(pin => (ink, pin)))
  on_their_way =
    @hands.filter((_, hand) => hand.leaves_pin()).map((id, hand) => (hand.ink, hand.pin(id)))
  put_in + on_their_way
}

pub fn Rig.pin_count(self) -> Int { @all_pins().size }

// How many there should be, which is counted here without listing them.
pub spec fn pins_spoken_for(rig: Rig) -> Int {
  rig.sheets.sum(sheet => sheet.pins.size) + rig.hands.count((_, hand) => hand.leaves_pin())
}

// No hand is kept, but a pin that's on its way is put in where its hand has got to.
pub fn Rig.layout(self) -> Layout {
  claim every i in 0..Ink.all.size { identical(result.sheets[i].shape(), @sheets[i].shape) }
  claim identical(result.bonds, @bonds.all) and result.pins.size == pins_spoken_for(self)
  claim every ink: Ink {
    every pin in @sheets[Int(ink)].pins { result.has_pin(ink, pin.place, pin.grip) }
  }

  claim every _, hand in @hands {
    if hand.leaves_pin() { result.has_pin(hand.ink, hand.place, hand.grip) }
  }

  Layout {
    sheets: @sheets.map(sheet => Tracing(sheet.shape)),
    pins: @all_pins().map(((ink, pin)) => KeptPin { ink, place: pin.place, grip: pin.grip }),
    bonds: @bonds.all,
  }
}

pub fn Rig.snapshots(self) -> List<Snapshot> { @sheets.map(sheet => Snapshot(sheet.shape)) }

// Takes hold of a sheet, and returns the new hand's id.
pub fn Rig.grab(edit self, ink: Ink, at: Point, hold: Hold, pace: F64 = usual_pace) -> Int {
  claim identical(@bonds, old @bonds) and identical(@sheets, old @sheets)

  @easing.stop(@bonds, ink)
  @hands[@next_id] = Hand { ..Hand(ink, @sheets[Int(ink)].shape, at, hold), pace }
  @next_id += 1
  @next_id - 1
}

pub fn Rig.steer(edit self, id: Int, goal: Pose) {
  claim identical(@bonds, old @bonds) and identical(@sheets, old @sheets)

  if @hands.get(id)?.ink is some(ink) { @easing.stop(@bonds, ink) }
  if edit @hands.get(id) is some(hand) { hand.goal = goal }
}

pub fn Rig.let_go(edit self, id: Int, leaving: Leaving = Leaving { seconds: 0.0 }) {
  claim identical(@bonds, old @bonds) and identical(@sheets, old @sheets)

  if edit @hands.get(id) is some(hand) { hand.leaving = leaving }
}

pub fn Rig.press(edit self, pair: (Ink, Ink), center: Point, radius: F64) {
  claim every bond in old @bonds.all { @bonds.all.count_of(bond) > 0 }
  claim identical(@sheets, old @sheets)

  @bonds.press(@sheets, pair, center, radius)
}

// Where any of these sheets clings to another. Bonds that lie on top of each other give one spot.
pub fn Rig.clinging(self, inks: [Ink]) -> List<Point> {
  var spots = Map<(Int, Int), Point>()
  for bond in @bonds.all {
    if not (inks.has(bond.upper) or inks.has(bond.lower)) { continue }
    at = bond.position(@sheets)
    near = at / 12.5
    spots[(near.x.round().to_int_clamped(0, 80), near.y.round().to_int_clamped(0, 80))] = at
  }

  spots.values()
}

pub fn Rig.remove_pin(edit self, id: Int) {
  claim identical(@bonds, old @bonds)
  claim every i in 0..Ink.all.size {
    identical(@sheets[i].pins, (old @sheets)[i].pins.filter(pin => pin.id != id))
      and identical(@sheets[i].shape, (old @sheets)[i].shape)
  }

  for edit sheet in @sheets { sheet.remove_pin(id) }
}

// This also stops any hand that was about to leave one.
pub fn Rig.remove_all_pins(edit self) {
  claim identical(@bonds, old @bonds)
  claim every sheet in @sheets { sheet.pins.is_empty() }
  claim every _, hand in @hands { not hand.leaves_pin() }

  pins = @located_pins()
  for at, pulled in pins {
    invariant every ink: Ink {
      every pin in @sheets[Int(ink)].pins {
        any left in pins[at..] { left.id == pin.id }
      }
    }

    @remove_pin(pulled.id)
  }

  for _, edit hand in @hands {
    if edit hand.leaving is some(leaving) { leaving.leaves_pin = false }
  }
}

// Pulls out one sheet's pins, takes every hand off it, and leaves easing.stet to bring it to rest.
pub fn Rig.smooth(edit self, ink: Ink) {
  claim is_smoothed(old self, self, ink)

  pins = copy @sheets[Int(ink)].pins
  for at, pin in pins {
    invariant every left in @sheets[Int(ink)].pins {
      any it in pins[at..] { it.id == left.id }
    }

    @sheets[Int(ink)].remove_pin(pin.id)
  }

  @hands.retain((_, hand) => hand.ink != ink)
  @easing.start(edit @sheets, @bonds, @hands, ink)
}

pub spec fn is_smoothed(before: Rig, after: Rig, ink: Ink) -> Bool {
  is_free = every bond in before.bonds.all { bond.upper != ink and bond.lower != ink }

  // That sheet has no pin, and no hand that could leave one.
  after.sheets[Int(ink)].pins.is_empty()
    and every _, hand in after.hands { hand.ink != ink }
    // The others have all of theirs.
    and every i in 0..Ink.all.size {
      i == Int(ink) or pins_held(before.sheets[i], after.sheets[i])
    }
    and every id, hand in before.hands {
      hand.ink == ink or identical(after.hands.get(id), some(hand))
    }
    // No cling is taken away, or put under a pull that could part it.
    and identical(after.bonds, before.bonds)
    and every bond in after.bonds.all { is_spared(bond, before.sheets, after.sheets) }
    // A sheet that clings to nothing is flat and still, and the rest are untouched.
    and if is_free {
      every i in 0..Ink.all.size {
        identical(after.sheets[i], if i == Int(ink) { Sheet() } else { before.sheets[i] })
      }
    }
}

// A pin or a hand, and where it is on the print.
pub data Located { key id: Int, ink: Ink, position: Point }

pub fn Rig.located_pins(self) -> List<Located> {
  // Every pin gets a head, which is on that pin and pulls out that pin.
  claim result.size == @sheets.sum(sheet => sheet.pins.size)
  claim every ink: Ink {
    every pin in @sheets[Int(ink)].pins {
      any head in result {
        head.id == pin.id
          and head.ink == ink
          and identical(head.position, @sheets[Int(ink)].shape.position_of(pin.place))
      }
    }
  }

  var located = List<Located>()
  for ink in Ink.all {
    sheet = @sheets[Int(ink)]
    for pin in sheet.pins {
      located.push(Located { id: pin.id, ink, position: sheet.shape.position_of(pin.place) })
    }
  }

  located
}

pub fn Rig.located_hands(self) -> List<Located> {
  @hands.map((id, hand) => Located {
    id,
    ink: hand.ink,
    position: @sheets[Int(hand.ink)].shape.position_of(hand.place),
  })
}

// Moves everything on by one tick, and returns the bonds that gave way.
pub fn Rig.step(edit self, cling: F64) -> List<Bond> {
  // Pressed sheets come apart exactly where their pull exceeds their cling.
  claim identical(@bonds.all, (old @bonds.all).filter(bond => not (bond.pull(old @sheets) > cling)))

  // The bonds that are left are closed.
  claim any Bonds.close(closed, _) returned _ { identical(closed, @bonds) }

  // A hand that leaves a pin puts it through the rubber that it held, and hands it its grip.
  claim every id, hand in old @hands {
    if hand.has_left() and hand.leaves_pin() {
      any pin in @sheets[Int(hand.ink)].pins {
        identical(pin, Pin { id, place: hand.place, grip: hand.grip })
      }
    }
  }

  parted = @bonds.part(@sheets, cling)
  @dismiss_hands()
  @easing.plan_glide(@sheets, @bonds, @hands, cling)
  for _, edit hand in @hands { hand.move(tick) }
  before = @easing.shapes_to_calm(@sheets, @bonds)
  move_sheets(edit @sheets, @bonds, @hands)
  @easing.advance(edit @sheets, @bonds, @hands, before)
  parted
}

fn Rig.dismiss_hands(edit self) {
  claim identical(@bonds, old @bonds)

  for id, hand in @hands {
    invariant ids_are_distinct(@sheets)
    invariant every sheet in @sheets {
      every pin in sheet.pins { not _rest.has(pin.id) }
    }

    if hand.has_left() and hand.leaves_pin() { @sheets[Int(hand.ink)].add_pin(hand.pin(id)) }
  }

  @hands.retain((_, hand) => not hand.has_left())
}
