// The last few hundred moments, to wind back through. timeline.stet chooses them.
import ./ink { Ink }
import ./layout { Layout }
import ./ruling { Ruling }
import ./snapshot { Snapshot }
import ./thumb { Stickiness }

// All that the print depends on. The sheets' shapes are in the order of `Ink.all`, and the order
// that they're stacked in changes no color.
pub data Still { sheets: List<Snapshot>, ruling: Ruling = :hairline, lifted: Set<Ink> = Set() }

pub fn Still.is_on_table(self, ink: Ink) -> Bool { not @lifted.has(ink) }

// Whether these shapes would change the print, which a lifted sheet's doesn't.
pub fn Still.is_moved_by(self, sheets: [Snapshot]) -> Bool {
  Ink.all.any(ink => @is_on_table(ink) and sheets[Int(ink)] != @sheets[Int(ink)])
}

// A change to the print that moves no rubber.
pub type Retouch = rule(Ruling) | lift(Ink) | put_back(Ink)

pub fn Still.retouch(edit self, change: Retouch) {
  match change {
    :rule(ruling) => @ruling = ruling
    :lift(ink) => @lifted.add(ink)
    :put_back(ink) => @lifted.swap_remove(ink)
  }
}

// What it takes to go back to work on a picture.
pub data Backing { layout: Layout, stickiness: Stickiness }

// A picture, and what was behind it when it first appeared. Only the picture says whether two
// scenes are the same moment.
pub data Scene { still: Still, backing: Frozen<Backing> }

// With 24 pins and cling all over, this many came to 81 MB.
pub const most_moments = 400

// The oldest moment comes first.
pub type Reel { pub readonly moments: List<Frozen<Scene>> }
  claim @moments.size <= most_moments
  // A recorded moment never changes, and only the oldest of a full reel is forgotten.
  claim every method { carries_on(old @moments, @moments) }

// Whether `after` is `before`, or else that with one more moment.
pub spec fn carries_on(before: [Frozen<Scene>], after: [Frozen<Scene>]) -> Bool {
  kept = if before.size == 400 { before[1..] } else { before }
  identical(after, before) or (after.size == kept.size + 1 and identical(after[..kept.size], kept))
}

pub fn Reel.new() -> Reel { Reel { moments: [] } }

// Keeps a picture, however little it differs from the last moment.
pub fn Reel.keep(edit self, scene: Scene) {
  claim @ends_with(scene.still)
  claim identical(self, old self) or identical(@moments.last(), some(Frozen.of(scene)))

  if @moments.last() is some(last) and last.still == scene.still { return }
  if @moments.size == most_moments { _ = @moments.remove(0) }
  @moments.push(Frozen.of(scene))
}

pub spec fn Reel.ends_with(self, still: Still) -> Bool {
  @moments.last() is some(last) and last.still == still
}
