import test_tabs { css, wait }
import ./shelving { expect_shelf, expect_toast, keep_study, names_on }
import ./visitor { open_studio }

with test_tabs

test "two tabs share the shelf, and a study that can't be stored isn't shown as kept" {
  set_time_limit(2m)
  (first, second) = (open_studio(), open_studio())
  expect keep_study(first) == "Study 1"
  expect_shelf(second, ["Study 1"])
  expect keep_study(second) == "Study 2"
  expect_shelf(first, ["Study 2", "Study 1"])
  _ = keep_study(first)
  three: List<Text> = ["Study 3", "Study 2", "Study 1"]
  expect_shelf(first, three)
  expect_shelf(second, three)

  first.set_storage_full(true)
  first.click("Keep")
  expect_toast(first, "This browser couldn’t store the study, so it wasn’t kept.")
  expect names_on(first) == three and names_on(second) == three
  first.reload()
  expect_shelf(first, three)
}

test "quick presses of Keep are counted and named one by one" {
  set_time_limit(3m)
  tab = open_studio()
  for _ in 0..13 { tab.press("e") }
  expect_toast(tab, "The shelf holds twelve studies. Delete one to make room.")
  expect_shelf(tab, List.filled_by(12, i => "Study {12 - i}"))
}
