// Winding back to exactly a picture that was frozen, left to settle or smoothed.
import random
import test_tabs { BrowserTab, TestColor, css, wait }
import ./ink { Ink }
import ./shelving { poster_of }
import ./visitor { fingerprint, hold, moments, open_studio, pin_a_pull, scale, settle }

with test_tabs

// Winds to the last moment that's on the reel now, or else to the one after it. Those are where
// the picture on show has to be, once `go_on` has moved the print.
fn expect_a_moment(tab: BrowserTab, go_on: fn()) {
  (noted, poster, before) = (fingerprint(tab), poster_of(tab), moments(tab))
  go_on()
  expect fingerprint(tab) != noted
  tab.type("Wind back", "{before}")
  if fingerprint(tab) != noted { tab.type("Wind back", "{before - 1}") }
  expect fingerprint(tab) == noted
  expect poster_of(tab) == poster
}

test "a picture that has settled is a moment once the print moves on" {
  set_time_limit(2m)
  tab = open_studio()
  tab.click("Pin where I let go")
  pin_a_pull(tab, (500, 500), (560, 500))
  settle()
  expect_a_moment(tab, () => {
    tab.click("Cyan")
    pin_a_pull(tab, (300, 300), (340, 300))
  })
}

test "a picture that was frozen late in a swing is a moment once it's resumed" {
  set_time_limit(2m)
  tab = open_studio()
  hold(tab, (500, 500), (560, 500))
  tab.pointer_up()
  wait(3s)
  tab.click("Freeze")
  expect_a_moment(tab, () => {
    tab.click("Resume")
    settle()
  })
}

test "the picture before Smooth is a moment, even if the sheet clings" {
  set_time_limit(2m)
  tab = open_studio()
  visitor.cling_beside_a_pin(tab)
  pin_a_pull(tab, (600, 600), (640, 600))
  settle()
  expect_a_moment(tab, () => {
    tab.click("Smooth black")
    wait(2s)
  })
}

test "freezing and waiting add no moment while nothing changes" {
  tab = open_studio()
  for _ in 0..3 {
    tab.click("Freeze")
    wait(2s)
    tab.click("Resume")
    wait(2s)
  }

  expect tab.is_disabled("Wind back")
}

type Step =
  | pluck(Ink)
  | pin(Ink)
  | hold_still
  | press
  | eye(Ink)
  | freeze
  | wind_back
  | smooth(Ink)
  | stay(Duration)

fn random_step(edit dice: random.Rng) -> Step {
  ink: Ink = if dice.below(2) == 0 { :cyan } else { :black }
  match dice.below(12) {
    0 | 1 => Step.pluck(ink)
    2 | 3 => Step.pin(ink)
    4 => Step.hold_still
    5 => Step.press
    6 => Step.eye(ink)
    7 => Step.freeze
    8 => Step.wind_back
    9 => Step.smooth(ink)
    else => Step.stay(1s * (1 + dice.below(5)))
  }
}

// A picture that has to be a moment, and how many moments there were while it was on show.
data Owed { print: List<TestColor>, moments: Int }

fn on_show(tab: BrowserTab) -> Owed { Owed { print: fingerprint(tab), moments: moments(tab) } }

fn is_a_moment(tab: BrowserTab, picture: Owed) -> Bool {
  for position in max(picture.moments - 1, 0)..moments(tab) {
    tab.type("Wind back", "{position}")
    if fingerprint(tab) == picture.print { return true }
  }

  false
}

// Waits for a second, and returns the picture if it stayed unchanged.
fn watch(tab: BrowserTab) -> Owed? {
  before = on_show(tab)
  wait(1s)
  if fingerprint(tab) == before.print { before } else { none }
}

// The pulls are short, so that most frames are much like the one before.
fn take_step(tab: BrowserTab, step: Step, at: (Int, Int)) -> Owed? {
  match step {
    :pluck(ink) | :pin(ink) => {
      tab.click(ink.label)
      if tab.is_checked("Pin where I let go") != (step is :pin(_)) { tab.press("p") }
      hold(tab, at, (at.0 + 10, at.1))
      tab.pointer_up()
      wait(700ms)
      none
    }
    :hold_still => {
      hold(tab, at, (at.0, at.1 + 10))
      wait(5s)
      held = watch(tab)
      tab.pointer_up()
      held
    }
    :press => {
      visitor.press_at(tab, at)
      none
    }
    :eye(ink) => {
      tab.click(css(".ink-{ink.name} .lift"))
      none
    }
    :freeze | :wind_back => {
      frozen = on_show(tab)
      if step == :wind_back and frozen.moments > 0 {
        tab.type("Wind back", "0")
      } else {
        tab.click("Freeze")
      }

      tab.click("Resume")
      wait(300ms)
      frozen
    }
    :smooth(ink) => {
      tab.click(ink.label)
      before = on_show(tab)
      tab.press("x")
      wait(300ms)
      before
    }
    :stay(time) => {
      wait(time)
      watch(tab)
    }
  }
}

fn expect_every_picture_kept(steps: [Step]) {
  tab = open_studio()
  var owed = List<Owed>()
  for i, step in steps {
    if take_step(tab, step, (400 + i % 4 * 70, 300 + i / 4 * 70)) is some(picture) {
      owed.push(picture)
    }
  }

  // A last pluck moves the print on from whichever picture it had come to.
  _ = take_step(tab, :pluck(:black), (800, 500))
  expect moments(tab) < 400
  for picture in owed { expect is_a_moment(tab, picture) }
  tab.close()
}

test "whatever is done, each picture that was frozen, smoothed or still for a second is a moment" {
  set_time_limit(5m)
  var dice = random.new(each(0..3))
  expect_every_picture_kept(List.filled_by(16, _ => random_step(edit dice)))
}

test "a print that a hand holds still has settled, even if a lifted sheet is moving" {
  set_time_limit(2m)
  tab = open_studio()
  tab.click("Cyan")
  visitor.point_at(tab, (300, 700))
  tab.pointer_down()
  tab.press_in("Lift cyan off", "enter")
  tab.press("k")
  visitor.finger_at(tab, (500, 500))
  tab.finger_move(visitor.stage(), 560.0 * scale(tab), 500.0 * scale(tab))

  // The mouse keeps cyan moving while black settles, but by too little to record.
  for i in 0..40 {
    tab.point_at(visitor.print(), (300.0 + 0.3 * F64(i % 2)) * scale(tab), 700.0 * scale(tab))
    wait(200ms)
  }

  settled = on_show(tab)
  tab.finger_move(visitor.stage(), 600.0 * scale(tab), 500.0 * scale(tab))
  wait(500ms)
  expect fingerprint(tab) != settled.print and is_a_moment(tab, settled)
}
