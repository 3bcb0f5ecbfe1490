import test_tabs { BrowserTab, css, wait }
import ./visitor { fingerprint, hold, jaw, neck, open_studio, settle }

with test_tabs

// Pins a pull, if "Pin where I let go" is on.
fn pin_a_pull(tab: BrowserTab, from: (Int, Int), to: (Int, Int)) {
  hold(tab, from, to)
  tab.pointer_up()
  wait(1s)
}

test "pulling out all the pins can be undone" {
  set_time_limit(3m)
  tab = open_studio()
  tab.click("Pin where I let go")
  for (from, to) in [((150, 150), (100, 100)), ((850, 850), (900, 900)), (jaw, neck)] {
    pin_a_pull(tab, from, to)
  }

  settle()
  (pins, print) = (tab.bounding_boxes(css(".pin")), fingerprint(tab))
  tab.click("Pull out 3 pins")
  wait(3s)
  expect tab.is_visible("No pins") and fingerprint(tab) != print
  expect tab.is_visible("3 pins were pulled out.")
  tab.click("Undo")
  expect tab.bounding_boxes(css(".pin")) == pins and fingerprint(tab) == print
  wait(1s)
  expect tab.bounding_boxes(css(".pin")) == pins and fingerprint(tab) == print
  expect not tab.is_visible("Redo")
}
