// Winding back to exactly a picture that was frozen, left to settle or smoothed.
import test_tabs { BrowserTab, css, wait }
import ./mesh
import ./shelving { poster_of }
import ./visitor { fingerprint, hold, open_studio, pin_a_pull, settle }

with test_tabs

fn moments(tab: BrowserTab) -> Int {
  (tab.attribute("Wind back", "max") else "").to_int() else panic("the slider has no end")
}

// Winds to the last moment that's on the reel now, or else to the one after it. Those are where
// the picture on show has to be, once `go_on` has moved the print.
fn expect_a_moment(tab: BrowserTab, go_on: fn()) {
  (noted, poster, before) = (fingerprint(tab), poster_of(tab), moments(tab))
  go_on()
  expect fingerprint(tab) != noted
  tab.type("Wind back", "{before}")
  if fingerprint(tab) != noted { tab.type("Wind back", "{before - 1}") }
  expect fingerprint(tab) == noted
  expect poster_of(tab) == poster
}

test "a picture that has settled is a moment once the print moves on" {
  set_time_limit(2m)
  tab = open_studio()
  tab.click("Pin where I let go")
  pin_a_pull(tab, (500, 500), (560, 500))
  settle()
  expect_a_moment(tab, () => {
    tab.click("Cyan")
    pin_a_pull(tab, (300, 300), (340, 300))
  })
}

test "a picture that was frozen late in a swing is a moment once it's resumed" {
  set_time_limit(2m)
  tab = open_studio()
  hold(tab, (500, 500), (560, 500))
  tab.pointer_up()
  wait(3s)
  tab.click("Freeze")
  expect_a_moment(tab, () => {
    tab.click("Resume")
    settle()
  })
}

test "the picture before Smooth is a moment, even if the sheet clings" {
  set_time_limit(2m)
  tab = open_studio()
  visitor.cling_beside_a_pin(tab)
  pin_a_pull(tab, (600, 600), (640, 600))
  settle()
  expect_a_moment(tab, () => {
    tab.click("Smooth black")
    wait(2s)
  })
}

test "freezing and waiting add no moment while nothing changes" {
  tab = open_studio()
  for _ in 0..3 {
    tab.click("Freeze")
    wait(2s)
    tab.click("Resume")
    wait(2s)
  }

  expect tab.is_disabled("Wind back")
}
