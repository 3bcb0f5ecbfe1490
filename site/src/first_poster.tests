// README.md's example, step by step.
import test_tabs { becomes_true, css, open_tab }
import ./shelving { download }
import ./visitor { fingerprint, hold, neck, pin_a_pull, settle, shows_flat_sheets }

with test_tabs

test "a newcomer gets from a first pluck to a pinned pattern and a saved poster" {
  set_time_limit(3m)
  tab = open_tab("/")
  tab.set_frame_rate(10)
  settle()
  expect tab.texts(css("[aria-pressed=true]")) == ["Black", "Pull", "A hair apart"]

  to_the_right = (neck.0 + 50, neck.1)
  hold(tab, neck, to_the_right)
  expect not shows_flat_sheets(tab)
  tab.pointer_up()
  settle()
  expect shows_flat_sheets(tab)

  tab.click("Pin where I let go")
  pin_a_pull(tab, neck, to_the_right)
  settle()
  expect tab.is_visible("Pull out 1 pin") and not shows_flat_sheets(tab)

  one_pin = fingerprint(tab)
  tab.click("Cyan")
  tab.click("Twist")
  pin_a_pull(tab, (780, 200), (830, 200))
  settle()
  expect tab.is_visible("Pull out 2 pins") and fingerprint(tab) != one_pin

  tab.click("Poster")
  tab.type("Title", "Blue bands")
  expect becomes_true(5s, () => tab.is_visible("Download"))
  file = download(tab, "Download")
  expect file.name == "Blue bands.png" and (file.body.be32(16), file.body.be32(20)) == (2400, 3000)
}
