// What the tests of the shelf share.
import test_tabs { BrowserTab, TestFile, becomes_true, css }
import ./handling { distance_of }
import ./study { Study }

pub fn names_on(tab: BrowserTab) -> List<Text> { tab.texts(css(".shelf li b")) }

pub fn expect_shelf(tab: BrowserTab, names: List<Text>) {
  _ = becomes_true(5s, () => names_on(tab) == names)
  expect names_on(tab) == names
}

pub fn expect_toast(tab: BrowserTab, words: Str) {
  expect becomes_true(5s, () => tab.has_text(css(".toasts"), words))
}

// Returns the new study's name.
pub fn keep_study(tab: BrowserTab) -> Text {
  before = names_on(tab).size
  tab.click("Keep")
  expect becomes_true(5s, () => names_on(tab).size == before + 1)
  names_on(tab)[0]
}

pub fn download(tab: BrowserTab, button: Str) -> TestFile {
  before = tab.downloads().size
  tab.click(button)
  expect becomes_true(10s, () => tab.downloads().size == before + 1)
  tab.downloads()[before]
}

// Keeps the picture on show, and reads the study's file. That's how a test sees all the rubber.
pub fn keep_and_read(tab: BrowserTab) -> Study {
  study.read(download(tab, "Download {keep_study(tab)}").text()) catch _ {
    panic("it can't be read")
  }
}

// The furthest that any rubber is from where it is in another study.
pub fn distance_between(a: Study, b: Study) -> F64 {
  var furthest = 0.0
  for i, sheet in a.work.layout.sheets {
    furthest = max(furthest, distance_of(sheet.shape(), b.work.layout.sheets[i].shape()))
  }

  furthest
}

pub fn poster_of(tab: BrowserTab) -> List<u8> {
  tab.click("Poster")
  expect becomes_true(5s, () => tab.is_visible("Download"))
  png = download(tab, "Download").body
  tab.click("Close")
  png
}

pub fn rename_study(tab: BrowserTab, name: Str, typed: Str) {
  tab.click("Rename {name}")
  tab.type("Name", typed)
  tab.press("enter")
}

pub fn delete_study(tab: BrowserTab, name: Str) {
  tab.click("Delete {name}")
  tab.click("Delete")
}

pub fn add_file(tab: BrowserTab, name: Str, contents: [u8]) {
  tab.add_file(name, "application/octet-stream", contents)
  tab.type(css(".shelf input[type=file]"), name)
}
