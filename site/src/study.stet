// A study, which is a picture that's kept with all it takes to go on working on it, and its file.
import json { Json }
import unicode
import ./ink { Ink }
import ./layout { Flaw, Layout }
import ./reel { Still }
import ./ruling { Ruling }
import ./snapshot { Snapshot }
import ./stack { Stack }
import ./thumb { Stickiness }

pub const longest_name = 48
pub type Name = Text where not unicode.trim(it).is_empty() and it.char_count() <= longest_name

// All that a study has of the table.
pub data Work { layout: Layout, stickiness: Stickiness, ruling: Ruling, stack: Stack, ink: Ink }

pub fn Work.still(self) -> Still {
  Still {
    sheets: @layout.sheets.map(tracing => Snapshot(tracing.shape())),
    ruling: @ruling,
    lifted: @stack.lifted,
  }
}

pub fn Work.flaw(self) -> Flaw? {
  if @stack.in_hand(@ink) != @ink { :lifted_in_hand } else { @layout.flaw() }
}

pub type Study { pub readonly name: Name, pub readonly work: Work }
  // Wherever a study came from, the table could hold it.
  claim @work.flaw() is none

pub type Refusal = unreadable | not_a_study | broken | impossible(Flaw)

pub fn Study.new(take name: Name, take work: Work) -> Study {
  claim succeeds == (work.flaw() is none)
  claim if succeeds { result.name == name and identical(result.work, work) }

  if work.flaw() is some(flaw) { fail Refusal.impossible(flaw) }
  Study { name, work }
}

pub fn Study.renamed(self, take name: Name) -> Study {
  claim result.name == name and identical(result.work, @work)

  Study { name, work: @work }
}

// The name of the file's first member is what says that it's a study.
data Filed {
  parrot_study: Name,
  ruling: Ruling,
  order: List<Ink>,
  lifted: Set<Ink>,
  ink: Ink,
  stickiness: Stickiness,
  layout: Layout,
}

Filed is Json { is_saved = true }

fn Study.filed(self) -> Filed {
  Filed {
    parrot_study: @name,
    ruling: @work.ruling,
    order: @work.stack.order,
    lifted: @work.stack.lifted,
    ink: @work.ink,
    stickiness: @work.stickiness,
    layout: @work.layout,
  }
}

pub fn Study.file_text(self) -> Text {
  claim json.spells(result, @filed())

  json.encode(@filed())
}

// An editor may have put a byte-order mark or blank space first.
pub fn may_begin_with(start: [u8]) -> Bool {
  (start.strip_prefix("\u{feff}") else start).trim().starts_with("\{")
}

pub fn read(text: Str) -> Study {
  // Any study's file gives back that study.
  claim every kept: Study {
    if json.spells(text, kept.filed()) { succeeds and is_the_same(result, kept) }
  }

  filed = json.try_decode<Filed>(text)
    else fail if text.contains(`"parrot_study"`) { Refusal.broken } else { Refusal.not_a_study }

  Study(filed.parrot_study, Work {
    layout: filed.layout,
    stickiness: filed.stickiness,
    ruling: filed.ruling,
    stack: Stack.of(filed.order, filed.lifted) else fail Refusal.broken,
    ink: filed.ink,
  })
}

spec fn is_the_same(a: Study, b: Study) -> Bool {
  a.name == b.name
    and identical(a.work.layout, b.work.layout)
    and (a.work.stickiness, a.work.ruling, a.work.ink)
      == (b.work.stickiness, b.work.ruling, b.work.ink)
    and a.work.stack == b.work.stack
}

// The number in a name such as "Study 7". One that's too large to count on from isn't such a name.
fn number_in(name: Str) -> Size? {
  Size.of(try (try name.strip_prefix("Study ")).bytes.parse_digits(10))
}

// One past the highest such name.
pub fn next_number(names: [Text]) -> Int {
  claim every name in names {
    if number_in(name) is some(number) { number < result }
  }

  claim result == 1
    or any name in names { number_in(name) is some(number) and number + 1 == result }

  var highest = 0
  for name in names { highest = max(highest, number_in(name) else 0) }
  highest + 1
}
