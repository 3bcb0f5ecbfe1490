import ./handling { handled }
import ./mesh { middle }
import ./thumb

// A twist that's pinned and pressed, with nothing left as it is on a fresh page.
pub fn sample() -> Study {
  var rig = handled(:quarter_turn, :cyan), stack = Stack()
  thumb.rub(edit rig, stack, middle, middle)
  stack.move(3, 0)
  stack.set_on_table(:yellow, false)
  work = Work { layout: rig.layout(), stickiness: 9, ruling: :fanned, stack, ink: :magenta }
  Study("Blue / \"bands\" é", work) catch _ { panic("the sample has a flaw") }
}

test "a study reads back from its file exactly" {
  study = sample()
  expect read(study.file_text()) == study
}

test "a file that's cut short anywhere is refused" {
  text = sample().file_text()
  expect read(text.first_bytes(each(20, 1000, text.size / 2, text.size - 1))) fails Refusal.broken
}

test "other files aren't studies" {
  expect read(
    each("", "\{}", "[]", "null", `{"name":"Study 1"}`, "[".repeat(9999))
  ) fails Refusal.not_a_study
}

test "a file can't have a setting, a stack, a mesh or a name that the page can't" {
  (good, bad) = each(
    (`"stickiness":9`, `"stickiness":11`),
    (`"fanned"`, `"square"`),
    (`"order":["black",`, `"order":["cyan",`),
    (`"order":["black",`, `"order":[`),
    (`Blue / \"bands\" é`, " "),
    ("Blue", "x".repeat(40)),
    (`"coordinates":[0`, `"coordinates":[0,0`),
    (`"sheets":[`, `"sheets":[],"others":[`),
    (`"corner":`, `"corner":9999`),
    (`"node":`, `"node":9999`),
  )

  text = sample().file_text()
  expect text.contains(good)
  expect read(text.replace(good, bad)) fails Refusal.broken
}

test "a file can't have a flaw" {
  (good, bad, flaw) = each(
    (`"coordinates":[0`, `"coordinates":[1200`, Flaw.stray_rubber),
    (`"lower":"magenta"`, `"lower":"cyan"`, Flaw.clings_to_itself),
    (`"ink":"magenta"`, `"ink":"yellow"`, Flaw.lifted_in_hand),
  )

  expect read(sample().file_text().replace(good, bad)) fails Refusal.impossible(flaw)
}

test "a name has up to 48 characters, however many bytes they take, and isn't blank" {
  expect Name.of("🦜".repeat(48)) is not none and Name.of("x".repeat(49)) is none
  expect Name.of(each("", "  ", "\u{a0}\u{3000}")) is none
}

expect next_number([]) == 1
expect next_number(["Study 2", "Study 12", "Blue", "Study 9"]) == 13
expect next_number(["Study 1", "Study 7b", "Study -8", "study 9", "My Study 10", "Study "]) == 2
expect next_number(["Study 3", "Study {"9".repeat(42)}", "Study {Int.max_value()}"]) == 4

expect may_begin_with("\u{feff}\n\{\n")
  and not may_begin_with("")
  and not may_begin_with([0x89, 'P'])
