import test_tabs { BrowserTab, css, wait }
import ./visitor {
  fingerprint, head_of, heads_on, hold, is_black_at, jaw, neck, open_studio, print, settle,
}

with test_tabs

test "a pin holds a pull until it's clicked" {
  set_time_limit(2m)
  tab = open_studio()
  before = fingerprint(tab)
  tab.click("Pin where I let go")
  hold(tab, jaw, neck)
  tab.pointer_up()
  settle()
  expect is_black_at(tab, neck)
  expect head_of(tab, :black).distance_to(point(585.0, 465.0)) < 35.0
  tab.click("Pull out this black pin")
  settle()
  expect fingerprint(tab) == before and tab.is_disabled("No pins")
}

test "a click pins the sheet just there, and a later pull doesn't move the pin" {
  tab = open_studio()
  tab.click("Pin where I let go")
  hold(tab, (310, 690), (310, 690))
  tab.pointer_up()
  wait(500ms)
  pinned = head_of(tab, :black)
  expect pinned.distance_to(point(310.0, 690.0)) < 2.0
  hold(tab, (400, 600), (700, 300))
  expect head_of(tab, :black) == pinned
}

test "pins are counted across the sheets, hidden with a lifted one, and all pulled out at once" {
  set_time_limit(2m)
  tab = open_studio()
  before = fingerprint(tab)
  tab.click("Pin where I let go")
  for ink in ["Cyan", "Magenta"] {
    tab.click(ink)
    hold(tab, jaw, neck)
    tab.pointer_up()
    wait(1s)
  }

  tab.click("Lift cyan off")
  expect tab.count(css(".pin")) == 1 and tab.is_visible("Pull out this magenta pin")
  tab.click("Pull out 2 pins")
  tab.click("Put cyan back")
  settle()
  expect fingerprint(tab) == before
}

test "an interrupted touch leaves no pin" {
  tab = open_studio()
  tab.click("Pin where I let go")
  tab.finger_down(print(), 300.0, 300.0)
  tab.finger_move(print(), 400.0, 350.0)
  tab.cancel_touch()
  wait(1s)
  expect tab.is_visible("No pins")
}

test "a hand lets go when the window loses the focus, and its release then leaves no pin" {
  set_time_limit(2m)
  tab = visitor.open_laptop()
  before = fingerprint(tab)
  tab.click("Pin where I let go")
  hold(tab, (500, 500), (560, 500))
  expect tab.count(css(".fingertip")) == 1 and fingerprint(tab) != before

  // A tab that's hidden loses the focus.
  tab.hide()
  tab.show()
  wait(300ms)
  expect tab.count(css(".fingertip")) == 0
  tab.pointer_up()
  settle()
  expect tab.is_visible("No pins") and fingerprint(tab) == before
}

test "two fingers each pull, and each leave a pin" {
  tab = open_studio()
  tab.click("Pin where I let go")
  tab.finger_down(print(), 200.0, 300.0)
  tab.finger_down(print(), 500.0, 300.0, finger: 2)
  tab.finger_move(print(), 200.0, 200.0)
  tab.finger_move(print(), 500.0, 400.0, finger: 2)
  tab.finger_up()
  tab.finger_up(finger: 2)
  wait(1s)
  [first, second] = heads_on(tab) else panic("there should be two pins")
  expect (second.y - first.y) * visitor.scale(tab) > 140.0
}

fn press_the_middle(tab: BrowserTab) { visitor.press_at(tab, (500, 500)) }

// Beads are 25 units apart, so this looks over a square of that size, closely enough for small
// ones.
fn has_a_bead_at(tab: BrowserTab, x: F64, y: F64) -> Bool {
  scale = visitor.scale(tab)
  List
    .filled_by(49, i => point(x + F64(i % 7 - 3) * 4.0, y + F64(i / 7 - 3) * 4.0) * scale)
    .any(at => tab.color_at(css(".marks"), at.x, at.y).a > 0)
}

test "pressing marks a patch and counts its spots, and changes nothing in the print" {
  tab = open_studio()
  before = fingerprint(tab)
  expect tab.is_visible("Black is free") and not has_a_bead_at(tab, 500.0, 500.0)
  press_the_middle(tab)

  // There are 37 nodes under the thumb, and magenta has a sheet on each side of it.
  expect tab.is_visible("Black clings at 37 spots") and fingerprint(tab) == before
  expect has_a_bead_at(tab, 560.0, 500.0) and not has_a_bead_at(tab, 640.0, 500.0)
  tab.click("Magenta")
  expect tab.is_visible("Magenta clings at 74 spots")
}

test "strong cling lets yellow drag the black along, and weakening it lets the black go" {
  set_time_limit(2m)
  tab = open_studio()
  press_the_middle(tab)
  tab.type("Cling", "10")
  tab.click("Yellow")
  tab.click("Pin where I let go")
  hold(tab, (500, 500), (650, 500))
  tab.pointer_up()
  settle()
  expect tab.is_visible("Yellow clings at 74 spots") and not is_black_at(tab, visitor.pupil)
  expect has_a_bead_at(tab, 660.0, 500.0) and not has_a_bead_at(tab, 450.0, 500.0)

  tab.type("Cling", "1")
  settle()
  expect tab.is_visible("Yellow is free") and is_black_at(tab, visitor.pupil)
  expect not has_a_bead_at(tab, 660.0, 500.0)
}

test "sheets cling near the frame too" {
  set_time_limit(2m)
  tab = open_studio()
  visitor.press_at(tab, (50, 500))
  expect tab.value("Cling") == "6" and tab.is_visible("Black clings at 29 spots")
  visitor.pull_slowly(tab, (50, 500), (50, 530))
  wait(1s)
  tab.pointer_up()
  settle()
  expect tab.is_visible("Black clings at 29 spots")
}

test "lifting, restacking and new angles leave the cling as it was" {
  tab = open_studio()
  press_the_middle(tab)
  tab.click("Lift magenta off")
  tab.drag("Move Cyan", "Move Black")
  tab.click("Fanned")
  wait(1s)
  expect tab.is_visible("Black clings at 37 spots")
}

test "a right click takes hold of nothing" {
  tab = open_studio()
  tab.click("Pin where I let go")
  tab.right_click(print())
  wait(1s)
  expect tab.is_visible("No pins")
}

test "changing sheet and tool in the middle of a drag leaves that drag as it began" {
  tab = open_studio()
  hold(tab, jaw, (400, 465))
  tab.press("y")
  tab.press("3")
  visitor.point_at(tab, neck)
  wait(1s)
  expect is_black_at(tab, neck) and tab.is_visible("Yellow is free")
}

test "a rub follows the pointer round a corner" {
  tab = open_studio()
  tab.click("Press")
  hold(tab, (200, 200), (800, 200))
  visitor.point_at(tab, (800, 800))
  tab.pointer_up()
  expect has_a_bead_at(tab, 500.0, 200.0) and has_a_bead_at(tab, 800.0, 500.0)
  expect not has_a_bead_at(tab, 500.0, 500.0)
}

test "a rub bonds nothing while time is frozen, and goes on from where the pointer has got to" {
  tab = open_studio()
  tab.click("Press")
  hold(tab, (200, 200), (200, 200))
  expect tab.is_visible("Black clings at 37 spots")
  tab.press("f")
  visitor.point_at(tab, (800, 190))
  expect tab.texts(css(".bonds")) == ["Black clings at 37 spots"]
  tab.press("f")
  visitor.point_at(tab, (800, 200))
  tab.pointer_up()
  expect tab.is_visible("Black clings at 74 spots")
  expect has_a_bead_at(tab, 800.0, 200.0) and not has_a_bead_at(tab, 500.0, 200.0)
}

test "clicking a pin pulls out that one, and the earlier and later ones go on holding" {
  set_time_limit(2m)
  tab = open_studio()
  tab.click("Pin where I let go")
  for (from, to) in [((150, 850), (100, 900)), ((850, 850), (900, 900)), (jaw, neck)] {
    hold(tab, from, to)
    tab.pointer_up()
    wait(1s)
  }

  [first, second, third] = heads_on(tab) else panic("there should be three pins")
  expect first.x < third.x < second.x
  tab.click(css(".pin:nth-of-type(2)"))
  wait(3s)
  expect heads_on(tab) == [first, third] and is_black_at(tab, neck)
}

test "a pull that one setting of the slider holds is too much for the next one down" {
  set_time_limit(2m)
  tab = open_studio()
  press_the_middle(tab)
  tab.type("Cling", "10")
  tab.click("Pin where I let go")
  hold(tab, (500, 500), (550, 500))
  for x in 600..=700 by 50 {
    visitor.point_at(tab, (x, 500))
    wait(500ms)
  }

  tab.pointer_up()
  wait(3s)
  for setting in ["9", "8"] {
    tab.type("Cling", setting)
    wait(1s)
    expect tab.is_visible("Black clings at 37 spots")
  }

  tab.type("Cling", "7")
  wait(2s)
  expect tab.is_visible("Black is free")
}

test "a pin goes on holding through lifting, restacking, new angles and winding back" {
  set_time_limit(2m)
  tab = open_studio()
  tab.click("Pin where I let go")
  hold(tab, jaw, neck)
  tab.pointer_up()
  wait(1s)
  pinned = head_of(tab, :black)
  tab.click("Lift black off")
  tab.drag("Move Cyan", "Move Black")
  tab.click("Fanned")
  tab.type("Wind back", "0")
  tab.click("Resume")
  tab.click("Put black back")
  wait(3s)
  expect tab.is_visible("Pull out 1 pin")
    and head_of(tab, :black) == pinned
    and is_black_at(tab, neck)
}

test "a twenty-fifth pin is refused with a word, and costs none of the others" {
  set_time_limit(2m)
  tab = open_studio()
  tab.click("Pin where I let go")
  refusal = "All 24 pins are in. Click one to pull it out."
  for i in 0..25 {
    expect not tab.is_visible(refusal)
    visitor.point_at(tab, (100 + i % 5 * 150, 100 + i / 5 * 150))
    tab.pointer_down()
    tab.pointer_up()
  }

  wait(500ms)
  expect tab.is_visible(refusal) and tab.is_visible("Pull out 24 pins")
}
