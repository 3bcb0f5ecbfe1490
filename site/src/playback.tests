import random
import test_tabs { BrowserTab, TestColor, css, wait }
import ./ink { Ink }
import ./ruling { Ruling }
import ./shelving
import ./visitor { moments, open_studio }

with test_tabs

// All that the page shows of a moment. The loupe stays at the middle of the print.
data Picture { print: List<TestColor>, loupe: List<TestColor>, desk: List<Text> }

fn picture_on(tab: BrowserTab) -> Picture {
  Picture {
    print: visitor.pixels_at(tab, (600, 500)),
    loupe: List.filled_by(4, i => tab.color_at(css(".loupe canvas"), 20.0 + 9.0 * F64(i), 30.0)),
    desk: tab.texts(css(".angles [aria-pressed=true], .angles .hint, .readings dd"))
      + tab.texts(css(".tile.lifted b")).sorted(),
  }
}

type Step =
  | angles(Ruling)
  | eye(Ink)
  | choose(Ink)
  | flick
  | ripples
  | start_over
  | smooth
  | freeze_or_resume
  | wind_back(Int)

fn shows_the_past(tab: BrowserTab) -> Bool { tab.value("Wind back") != "{moments(tab)}" }

fn take_step(tab: BrowserTab, step: Step) {
  match step {
    :angles(ruling) => tab.click(ruling.label)
    :eye(ink) => tab.click(css(".ink-{ink.name} .lift"))
    :choose(ink) => tab.click(ink.label)
    :flick => tab.click(visitor.print())
    :ripples => tab.click("Ripples")
    :start_over => tab.click("Start over")
    :smooth => tab.press("x")
    :freeze_or_resume => tab.click(css(".freeze"))
    :wind_back(by) => if moments(tab) > 0 { tab.type("Wind back", "{max(moments(tab) - by, 0)}") }
  }
}

// Takes the steps, and watches the present frame by frame. Then it winds through the whole reel.
fn expect_a_true_record(steps: [Step]) {
  tab = open_studio()
  visitor.point_at(tab, (500, 500))
  var seen: List<Picture> = [picture_on(tab)]
  for step in steps {
    take_step(tab, step)
    for frame in 0..3 {
      if frame > 0 { wait(100ms) }
      if not shows_the_past(tab) { seen.push(picture_on(tab)) }
    }
  }

  take_step(tab, :wind_back(0))
  seen.push(picture_on(tab))
  var wound = List<Picture>()
  for back in reverse 0..=moments(tab) {
    if moments(tab) > 0 { tab.type("Wind back", "{moments(tab) - back}") }
    wound.push(picture_on(tab))
  }

  // The moments are pictures that were seen, in the order that they were seen.
  var at = 0
  for moment in wound {
    expect seen[at..].has(moment)
    at += seen[at..].find(moment) else 0
  }

  // No angles and no lifted sheets that were seen are missing, and the present is as it was left.
  expect looks_of(wound) == looks_of(seen) and wound.last() == seen.last()
  tab.close()
}

// Each choice of angles and lifted sheets in turn.
fn looks_of(pictures: [Picture]) -> List<List<Text>> {
  var looks = List<List<Text>>()
  for picture in pictures {
    look = picture.desk.filter(text => not text.ends_with("°"))
    if looks.last() != look { looks.push(look) }
  }

  looks
}

// A session in Chromium takes seconds, so there are a few long ones, and not hundreds of short
// ones.
test "whatever has been done, winding back shows just the pictures that were seen" {
  set_time_limit(5m)
  var dice = random.new(each(0..8))
  expect_a_true_record(List.filled_by(24, _ => random_step(edit dice)))
}

fn random_step(edit dice: random.Rng) -> Step {
  match dice.below(11) {
    0 | 1 => Step.angles(Ruling.all[dice.below(3)])
    2 | 3 => Step.eye(Ink.all[dice.below(4)])
    4 => Step.choose(Ink.all[dice.below(4)])
    5 => Step.flick
    6 => Step.ripples
    7 => Step.start_over
    8 => Step.freeze_or_resume
    else => Step.wind_back(dice.below(6))
  }
}

test "whatever has been done before or since, a study opens as the picture that was on show" {
  set_time_limit(5m)
  var dice = random.new(each(0..3)), kept = Map<Text, Picture>()
  tab = open_studio()
  for _ in 0..8 {
    for _ in 0..4 {
      take_step(tab, random_step(edit dice))
      wait(200ms)
    }

    if not tab.is_visible("Frozen") { tab.click("Freeze") }
    visitor.point_at(tab, (500, 500))
    (picture, wound) = (picture_on(tab), tab.value("Wind back"))
    kept[shelving.keep_study(tab)] = picture
    expect picture_on(tab) == picture and tab.value("Wind back") == wound
  }

  for name, picture in kept {
    tab.click("Open {name}")
    visitor.point_at(tab, (500, 500))
    expect picture_on(tab) == picture
  }
}

test "a sheet that was lifted until starting over is still lifted in that moment" {
  expect_a_true_record([:eye(:yellow), :start_over, :flick])
}

test "a present that's changed out of sight is kept only as it was seen" {
  set_time_limit(2m)
  ending = each(Step.freeze_or_resume, Step.start_over, Step.wind_back(0), Step.flick, Step.smooth)
  expect_a_true_record([
    :flick,
    :angles(:printers),
    :wind_back(2),
    :eye(:black),
    :angles(:fanned),
    ending,
  ])
}

test "on a full reel, new angles push out the oldest moment, but not while it's on show" {
  set_time_limit(5m)
  tab = open_studio()
  for _ in 0..200 {
    tab.click("Lift cyan off")
    tab.click("Put cyan back")
  }

  expect moments(tab) == 400
  tab.type("Wind back", "0")
  oldest = picture_on(tab)
  tab.click("Fanned")
  tab.type("Wind back", "1")
  tab.type("Wind back", "0")
  expect picture_on(tab) == oldest and not oldest.desk.has("Cyan")

  tab.click("Resume")
  tab.type("Wind back", "399")
  expect moments(tab) == 400 and picture_on(tab) == oldest
  tab.type("Wind back", "0")
  expect picture_on(tab).desk.has("Cyan")
}
