import test_tabs { BrowserTab, css, wait }
import ./rig { Rig }
import ./shelving {
  add_file, distance_between, expect_shelf, expect_toast, keep_study, keep_and_read, poster_of,
}
import ./visitor {
  fingerprint, heads_on, hold, open_studio, pin_a_pull, press_at, settle, shows, shows_flat_sheets,
  strain_the_cling,
}

with test_tabs

fn position_of_slider(tab: BrowserTab) -> Int {
  tab.value("Wind back").to_int() else panic("the slider has no value")
}

test "a study opens after a reload as the picture that was kept, with its pins holding" {
  set_time_limit(5m)
  tab = open_studio()
  tab.click("Fanned")
  tab.click("Pin where I let go")
  tab.click("Cyan")
  pin_a_pull(tab, (300, 300), (330, 310))
  tab.click("Black")
  pin_a_pull(tab, (780, 280), (780, 240))
  tab.click("Lift yellow off")
  tab.drag("Move Black", "Move Cyan")
  settle()
  (kept, pins, print, poster) =
    (keep_and_read(tab), heads_on(tab), fingerprint(tab), poster_of(tab))

  tab.reload()
  expect_shelf(tab, ["Study 1"])
  expect shows_flat_sheets(tab)
  tab.click("Open Study 1")
  expect tab.is_visible("Frozen") and fingerprint(tab) == print and poster_of(tab) == poster
  expect shows(tab, kept.work.still().sheets, [:black, :cyan, :magenta], :fanned)
  expect tab.texts(css("[aria-pressed=true]")) == ["Black", "Pull", "Fanned"]
  expect tab.texts(css(".tile b")) == ["Black", "Cyan", "Magenta", "Yellow"]
  expect tab.texts(css(".tile.lifted b")) == ["Yellow"]

  tab.click("Resume")
  for _ in 0..3 {
    wait(200ms)
    expect pins.size == 2
      and heads_on(tab) == pins
      and distance_between(keep_and_read(tab), kept) < 0.5
  }

  tab.click("Pull out this cyan pin")
  tab.click("Pull out this black pin")
  settle()
  expect shows(tab, Rig().snapshots(), [:black, :cyan, :magenta], :fanned)
}

test "a study's cling holds and peels as it did, and peeling it doesn't change the study" {
  set_time_limit(5m)
  tab = open_studio()
  strain_the_cling(tab)
  settle()
  _ = keep_study(tab)
  for _ in 0..2 {
    expect tab.is_visible("Black clings at 37 spots")
    tab.type("Cling", "1")
    wait(1s)
    expect tab.is_visible("Black is free")
    tab.click("Open Study 1")
    tab.click("Resume")
    wait(5s)
    expect tab.value("Cling") == "10"
  }

  expect tab.is_visible("Black clings at 37 spots")
}

test "a moment that's wound back to is kept with its own pins, cling and Cling setting" {
  set_time_limit(5m)
  tab = open_studio()
  tab.click("Cyan")
  tab.click("Pin where I let go")
  pin_a_pull(tab, (300, 300), (330, 310))
  settle()
  noted = keep_and_read(tab)
  start = position_of_slider(tab)
  tab.click("Pin where I let go")
  tab.click("Yellow")
  hold(tab, (600, 600), (660, 600))
  tab.pointer_up()
  settle()
  tab.click("Pull out this cyan pin")
  press_at(tab, (500, 500))
  tab.click("Black")
  tab.click("Pin where I let go")
  pin_a_pull(tab, (780, 280), (780, 240))
  tab.type("Cling", "9")

  tab.type("Wind back", "{start + 8}")
  swing = fingerprint(tab)
  expect distance_between(keep_and_read(tab), noted) > 5.0
  expect tab.value("Wind back") == "{start + 8}" and fingerprint(tab) == swing
  tab.click("Resume")
  expect tab.count(css(".pin")) == 1 and tab.is_visible("Pull out this black pin")
  expect tab.is_visible("Black clings at 37 spots")

  tab.click("Open Study 2")
  expect fingerprint(tab) == swing and tab.value("Cling") == "6"
  tab.click("Resume")
  expect tab.count(css(".pin")) == 1 and tab.is_visible("Pull out this cyan pin")
  expect tab.is_visible("Black is free")
  settle()
  expect distance_between(keep_and_read(tab), noted) < 0.5
}

test "after Start over, the last moment has its pin, but not a later press that moved no rubber" {
  set_time_limit(2m)
  tab = visitor.open_laptop()
  tab.click("Pin where I let go")
  pin_a_pull(tab, (500, 500), (560, 500))
  settle()
  press_at(tab, (300, 300))
  expect tab.is_visible("Black clings at 37 spots")
  noted = fingerprint(tab)
  tab.click("Start over")
  expect fingerprint(tab) != noted
  tab.type("Wind back", "{position_of_slider(tab) - 1}")
  expect fingerprint(tab) == noted
  layout = keep_and_read(tab).work.layout
  expect layout.pins.size == 1 and layout.bonds.is_empty()
}

test "a trick that's kept halfway plays on, and its pins become the visitor's work" {
  set_time_limit(3m)
  tab = open_studio()
  tab.click("Rosettes")
  wait(1s)
  _ = keep_study(tab)
  expect tab.is_visible("No pins") and tab.count(css(".fingertip")) == 3
  wait(2500ms)
  expect tab.is_visible("Pull out 3 pins")

  tab.click("Open Study 1")
  expect not tab.is_visible("Undo")
  tab.click("Resume")
  pins = heads_on(tab)
  expect pins.size == 3 and tab.count(css(".fingertip")) == 0
  tab.click("Start over")
  expect tab.is_visible("No pins")
  tab.click("Undo")
  expect heads_on(tab) == pins
}

test "what a study replaces can be wound back to, and had back with Undo" {
  set_time_limit(3m)
  tab = open_studio()
  _ = keep_study(tab)
  tab.click("Pin where I let go")
  for (from, to) in [
    ((150, 150), (100, 100)),
    ((850, 850), (900, 900)),
    (visitor.jaw, visitor.neck),
  ] {
    pin_a_pull(tab, from, to)
  }

  settle()
  (pins, print) = (heads_on(tab), fingerprint(tab))
  tab.click("Open Study 1")
  expect shows_flat_sheets(tab)
  tab.type("Wind back", "{position_of_slider(tab) - 1}")
  expect fingerprint(tab) == print
  tab.click("Undo")
  expect pins.size == 3 and heads_on(tab) == pins and not tab.is_visible("Redo")
  tab.click("Open Study 1")
  expect shows_flat_sheets(tab)
}

test "Undo after opening offers Redo for the study's own cling" {
  tab = open_studio()
  press_at(tab, (500, 500))
  _ = keep_study(tab)
  press_at(tab, (200, 200))
  tab.click("Open Study 1")
  tab.click("Undo")
  expect tab.is_visible("Black clings at 74 spots")
  tab.click("Redo")
  expect tab.is_visible("Black clings at 37 spots")
}

test "the key keeps a drag without letting go of it, and a touch starts the opened study" {
  set_time_limit(2m)
  tab = open_studio()
  hold(tab, visitor.jaw, visitor.neck)
  tab.press("e")
  expect_shelf(tab, ["Study 1"])
  wait(500ms)
  expect tab.count(css(".fingertip")) == 1 and not tab.is_visible("Frozen")

  tab.press_in("Open Study 1", "enter")
  tab.pointer_up()
  wait(1s)
  expect visitor.is_black_at(tab, visitor.neck)
  tab.click(visitor.print())
  settle()
  expect shows_flat_sheets(tab) and tab.count(css(".fingertip")) == 0
}

test "a moment is kept as it's shown, stacked as the present is, with no lifted sheet in hand" {
  tab = open_studio()
  tab.click("Lift black off")
  tab.click("Black")
  tab.drag("Move Cyan", "Move Black")
  tab.type("Wind back", "1")
  tab.click("Printer’s")
  _ = keep_study(tab)
  tab.click("Ripples")
  tab.click("Open Study 1")
  expect shows(tab, Rig().snapshots(), [:magenta, :yellow, :cyan], :printers)
  expect tab.texts(css(".tile b")) == ["Magenta", "Yellow", "Black", "Cyan"]
  expect tab.texts(css(".tile [aria-pressed=true] b")) == ["Cyan"]
}

test "the print is as large with a shelf as without, and is in sight once a study is opened" {
  (width, height, print) = each((1280, 800, 736.0), (360, 740, 320.0), (740, 360, 320.0))
  tab = open_studio()
  tab.resize(width, height)
  for _ in 0..5 { _ = keep_study(tab) }
  tab.click("Open Study 1")
  box = tab.bounding_box(visitor.print())
  expect box.width == print and box.y >= 0.0 and box.y + box.height <= F64(height)
  expect not tab.overflows_horizontally(css("html"))
  expect tab.bounding_boxes(css(".shelf canvas"))
    .all(it => it.width >= 144.0 and it.height == it.width)
}

test "a study goes to another browser as a file, and other files are refused and change nothing" {
  set_time_limit(5m)
  tab = open_studio()
  strain_the_cling(tab)
  settle()
  (print, pins, poster) = (fingerprint(tab), heads_on(tab), poster_of(tab))
  shelving.rename_study(tab, keep_study(tab), "Blue / bands")
  expect_shelf(tab, ["Blue / bands"])
  file = shelving.download(tab, "Download Blue / bands")
  expect file.name == "Blue / bands.parrot.json"

  other = open_studio(browser: "other")
  add_file(other, "blue.json", file.body)
  expect_shelf(other, ["Blue / bands"])
  expect shows_flat_sheets(other) and other.is_visible("No pins") and not other.is_visible("Frozen")
  other.click("Open Blue / bands")
  expect fingerprint(other) == print and poster_of(other) == poster
  other.click("Resume")

  moved = (study.read(file.text()) catch _ { panic("it can't be read") }).work.layout
  x = moved.sheets[3].coordinates[2 * 840]
  for (name, contents, reason) in [
    ("poster.png", poster, "It isn’t a study."),
    ("empty.json", [], "It isn’t a study."),
    ("half.json", concat([file.body[..file.body.size / 2]]), "It’s cut short or damaged."),
    (
      "moved.json",
      file.body.replace(",{x},", ",1200,"),
      "It has rubber that the frame wouldn’t allow.",
    ),
  ] {
    add_file(other, name, contents)
    expect_toast(other, "“{name}” wasn’t added. {reason}")
    expect shelving.names_on(other) == ["Blue / bands"] and fingerprint(other) == print
    expect pins.size == 1
      and heads_on(other) == pins
      and other.is_visible("Black clings at 37 spots")
  }

  // The same file comes in again as the newest, though its name is taken.
  _ = keep_study(other)
  add_file(other, "blue.json", file.body)
  expect_shelf(other, ["Blue / bands", "Study 1", "Blue / bands"])
}
