// The shelf, which every tab shares. Each study is stored as a file under a key of its own, so one
// tab's write can't undo another's, and the page only ever shows what it has read back.
import browser
import page
import storage
import widgets/dialog
import widgets/toasts
import ./studio/setups
import ./study { Name, Refusal, Study, Work }

const most_studies = 12

// A key is this prefix, a turn that puts the studies in order, a dash, and a random id.
const prefix = "study/"

// `study` is none if the file is damaged. `stamp` is the file's name and size.
pub data Entry { key id: Text, stamp: (Text, Int), study: Frozen<Study>? }

pub type Access = opening | granted | refused

// The newest comes first.
pub var entries: List<Entry> = []
pub var access = Access.opening

type Chore = look | keep(Work) | add(File) | rename(id: Text, name: Name)

// Chores take turns, so that each counts and names from what the one before it left.
action tend(chore: Chore) {
  queue if running

  await look()
  match chore {
    :look => {}
    :keep(work) => await keep_as_next(work)
    :add(file) => await take_in(file)
    :rename(id, name) => await store_renamed(id, name)
  }
}

task first_look { tend(:look) }
live other_tabs = storage.watch(prefix, on.outside_change: tend(:look))

pub fn keep() { tend(:keep(setups.work_on_show())) }

pub fn add(file: File) { tend(:add(file)) }
pub fn rename(id: Text, name: Name) { tend(:rename(id, name)) }
pub fn download(kept: Study) { Files.download(file_of(kept)) }

pub action delete(entry: Entry) {
  overlap if running

  what = if entry.study is some(kept) { "“{kept.name}”" } else { "this damaged study" }
  is_sure = await dialog.confirm(
    "Delete {what}?",
    detail: "This can’t be undone.",
    accept: "Delete",
    is_destructive: true,
  )
  if not is_sure { return }
  if not await Storage.set_file(entry.id, none) {
    complain("This browser couldn’t delete the study.")
  }

  tend(:look)
}

fn look() {
  files = await Storage.files(prefix) else {
    @access = :refused
    return
  }

  var found = List<Entry>()
  for (id, file) in files { found.push(await entry_for(id, file)) }
  @entries = found.sorted_by(entry => turn_of(entry.id)).reversed()
  @access = :granted
}

// A large study takes a moment to read, and only its name ever changes, so most aren't read again.
fn entry_for(id: Text, file: File) -> Entry {
  stamp = (Files.name(file), Files.size(file))
  if @entries.first_where(it => it.id == id and it.stamp == stamp and it.study is not none)
      is some(known) {
    return known
  }

  read = await study_in(file) catch _ { return Entry { id, stamp, study: none } }
  Entry { id, stamp, study: Frozen.of(read) }
}

fn turn_of(id: Str) -> Size {
  Size.of((id.strip_prefix(prefix) else id).cut('-').0.to_int() else 0) else 0
}

fn study_in(file: File) -> Study {
  // A film that's chosen by mistake mustn't be read into memory.
  start = await Files.read_bytes(Files.slice(file, 0, 256)) else fail Refusal.unreadable
  if not study.may_begin_with(start) { fail Refusal.not_a_study }
  study.read(await Files.read_text(file) else fail Refusal.unreadable)
}

fn file_of(kept: Study) -> File {
  File([kept.file_text()], "{kept.name}.parrot.json", type: "application/json")
}

fn keep_as_next(work: Work) {
  number = study.next_number(@entries.filter_map(entry => entry.study?.name))
  kept = Study("Study {number}", work) catch _ {
    return complain("This picture couldn’t be made into a study.")
  }

  await shelve(kept)
}

fn take_in(file: File) {
  added = await study_in(file) catch refusal {
    return complain("“{Files.name(file)}” wasn’t added. {reason_for(refusal)}")
  }

  await shelve(added)
}

table reason_for(refusal: Refusal) -> Text {
  :unreadable       => "It couldn’t be read."
  :not_a_study      => "It isn’t a study."
  :broken           => "It’s cut short or damaged."
  :impossible(flaw) => "It has {flaw.words}."
}

fn shelve(kept: Study) {
  claim before Storage.set_file(_, file) { file is not none and old @entries.size < 12 }

  if @entries.size >= most_studies {
    return complain("The shelf holds twelve studies. Delete one to make room.")
  }

  turn = (@entries.first().map(newest => turn_of(newest.id)) else 0) + 1
  if @access == :granted and await Storage.set_file("{prefix}{turn}-{page.uuid()}", file_of(kept)) {
    await look()
    toasts.show("“{kept.name}” is on the shelf.", kind: :success)
  } else {
    complain("This browser couldn’t store the study, so it wasn’t kept.")
  }
}

// Another tab may have deleted the study meanwhile, and this mustn't bring it back.
fn store_renamed(id: Text, name: Name) {
  claim before Storage.set_file(written, file) { written == id and file is not none }

  kept = @entries.first_where(entry => entry.id == id)?.study
    else return complain("That study is no longer on the shelf.")

  if await Storage.set_file(id, file_of(kept.renamed(name))) {
    await look()
  } else {
    complain("This browser couldn’t store the new name.")
  }
}

fn complain(words: Str) { toasts.show(words, kind: :error, duration: 10s) }
