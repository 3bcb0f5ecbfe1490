import test_tabs { css, wait }
import ./shelving { delete_study, expect_shelf, expect_toast, keep_study, names_on, rename_study }
import ./visitor { open_studio, point_at }

with test_tabs

test "two tabs share the shelf, and a study that can't be stored isn't shown as kept" {
  set_time_limit(2m)
  (first, second) = (open_studio(), open_studio())
  expect keep_study(first) == "Study 1"
  expect_shelf(second, ["Study 1"])
  expect keep_study(second) == "Study 2"
  expect_shelf(first, ["Study 2", "Study 1"])
  _ = keep_study(first)
  three: List<Text> = ["Study 3", "Study 2", "Study 1"]
  expect_shelf(first, three)
  expect_shelf(second, three)

  first.set_storage_full(true)
  first.click("Keep")
  expect_toast(first, "This browser couldn’t store the study, so it wasn’t kept.")
  expect names_on(first) == three and names_on(second) == three
  first.reload()
  expect_shelf(first, three)
}

test "quick presses of Keep are counted and named one by one" {
  set_time_limit(3m)
  tab = open_studio()
  for _ in 0..13 { tab.press("e") }
  expect_toast(tab, "The shelf holds twelve studies. Delete one to make room.")
  expect_shelf(tab, List.filled_by(12, i => "Study {12 - i}"))
}

test "the shelf holds twelve of the fullest studies, through a reload, and refuses a thirteenth" {
  set_time_limit(10m)
  tab = open_studio()
  tab.click("Press")
  point_at(tab, (0, 0))
  tab.pointer_down()
  for row in 0..=10 {
    for x in [0, 999] { point_at(tab, (x, min(100 * row, 999))) }
  }

  tab.pointer_up()

  // A twist's pin has the widest grip, and so takes the most room.
  tab.click("Twist")
  tab.click("Pin where I let go")
  for i in 0..24 {
    point_at(tab, (250 + i % 6 * 100, 350 + i / 6 * 100))
    tab.pointer_down()
    point_at(tab, (260 + i % 6 * 100, 350 + i / 6 * 100))
    tab.pointer_up()
  }

  wait(700ms)
  tab.click("Freeze")
  expect tab.is_visible("Pull out 24 pins") and tab.is_visible("Black clings at 1,521 spots")
  for _ in 0..12 { _ = keep_study(tab) }
  tab.click("Keep")
  expect_toast(tab, "The shelf holds twelve studies.")

  tab.reload()
  twelve = List.filled_by(12, i => "Study {12 - i}")
  expect_shelf(tab, twelve)
  tab.click("Open Study 1")
  expect tab.is_visible("Pull out 24 pins") and tab.is_visible("Black clings at 1,521 spots")
  delete_study(tab, "Study 5")
  expect_shelf(tab, twelve.filter(name => name != "Study 5"))
  expect keep_study(tab) == "Study 13"
}

test "two tabs that keep at one instant lose nothing, even if that makes thirteen" {
  set_time_limit(3m)
  (first, second) = (open_studio(), open_studio())
  for _ in 0..11 { _ = keep_study(first) }
  second.click("Fanned")
  for tab in [first, second] { tab.press("e") }
  wait(1s)

  // Each tab either has its study on the shelf, or has said that there was no room.
  refused = [first, second].count(tab => tab.has_text(css(".toasts"), "holds twelve"))
  expect refused <= 1
    and names_on(first).size == 13 - refused
    and names_on(second) == names_on(first)
}

test "a shelf that has come to hold thirteen shows them all, and takes no more" {
  set_time_limit(3m)
  tab = open_studio()
  _ = keep_study(tab)
  file = shelving.download(tab, "Download Study 1")
  for i in 0..12 { tab.store_file("study/1-twin-{i}", file.body) }
  expect_shelf(tab, List.filled(13, "Study 1"))
  tab.click("Keep")
  expect_toast(tab, "The shelf holds twelve studies.")
  shelving.add_file(tab, "one more.json", file.body)
  expect test_tabs.becomes_true(5s, () => tab.count(css(".toast", showing: "holds twelve")) == 2)
  expect names_on(tab).size == 13
}

test "a study is renamed in its place and in every tab, unless the name is blank or too long" {
  set_time_limit(2m)
  (tab, other) = (open_studio(), open_studio())
  for _ in 0..2 { _ = keep_study(tab) }
  rename_study(tab, "Study 1", " Study 7 ")
  expect_shelf(tab, ["Study 2", "Study 7"])
  expect_shelf(other, ["Study 2", "Study 7"])
  expect tab.is_focused("Rename Study 7") and keep_study(tab) == "Study 8"

  rename_study(tab, "Study 2", "  ")
  rename_study(tab, "Study 8", "e".repeat(49))
  expect tab.is_disabled("Rename") and tab.has_text(css("dialog"), "That’s too long.")
  longest = "🦜" + "e".repeat(47)
  tab.type("Name", longest)
  tab.click("Rename")
  expect_shelf(tab, [longest, "Study 2", "Study 7"])
  tab.reload()
  expect_shelf(tab, [longest, "Study 2", "Study 7"])
}

test "a name that can't be stored leaves the study as it was, and it can still be deleted" {
  tab = open_studio()
  _ = keep_study(tab)
  tab.set_storage_full(true)
  rename_study(tab, "Study 1", "Blue")
  expect_toast(tab, "This browser couldn’t store the new name.")
  expect names_on(tab) == ["Study 1"]
  delete_study(tab, "Study 1")
  expect_shelf(tab, [])
}

test "Delete asks first, and takes just that study, from every tab" {
  set_time_limit(2m)
  (tab, other) = (open_studio(), open_studio())
  for _ in 0..2 { _ = keep_study(tab) }
  tab.press_in("Delete Study 2", "enter")
  expect tab.has_text(css("dialog"), "Delete “Study 2”?")
  tab.press("escape")
  wait(1s)
  expect names_on(tab) == ["Study 2", "Study 1"]

  other.click("Rename Study 2")
  delete_study(tab, "Study 2")
  expect_shelf(tab, ["Study 1"])
  expect_shelf(other, ["Study 1"])
  expect other.count(css("dialog")) == 0 and tab.is_focused(css(".shelf ul"))
  expect keep_study(other) == "Study 2"
}

test "a stored study that can't be read shows as damaged, harms no other, and can be deleted" {
  set_time_limit(2m)
  tab = open_studio()
  _ = keep_study(tab)
  good = shelving.download(tab, "Download Study 1").text()
  tab.store_file(
    "study/2-damaged",
    each(concat([good.first_bytes(good.size / 2)]), good.replace("500,", "1200,").into_bytes(), [
      0xff, 0,
    ]),
  )

  tab.reload()
  expect_shelf(tab, ["Damaged", "Study 1"])
  _ = keep_study(tab)
  tab.click("Open Study 1")
  expect names_on(tab) == ["Study 2", "Damaged", "Study 1"] and tab.is_visible("Frozen")
  delete_study(tab, "this damaged study")
  expect_shelf(tab, ["Study 2", "Study 1"])
}

test "Delete asks about a damaged study too, and Cancel leaves it on the shelf" {
  set_time_limit(2m)
  tab = visitor.open_laptop()
  _ = keep_study(tab)
  file = shelving.download(tab, "Download Study 1").body
  delete_study(tab, "Study 1")
  tab.store_file("study/1-damaged", file[..file.size / 2])
  expect_shelf(tab, ["Damaged"])
  tab.click("Delete this damaged study")
  expect tab.has_text(css("dialog"), "Delete this damaged study?")
  tab.click("Cancel")
  tab.reload()
  expect_shelf(tab, ["Damaged"])
}
