// The studies that have been kept, to go back to.
import icons { Icon }
import page
import ./shelf { Entry }
import ./studio
import ./study { Study }
import ./study_picture { StudyPicture }
import ./undo

action open(chosen: Frozen<Study>) {
  overlap if running

  cleared = studio.open(chosen)

  // On a small screen, the print may have scrolled out of sight.
  if page.rect("#print") is some(box) and box.y < 0.0 { Window.scroll_into_view("print") }
  await undo.offer_back(cleared, :pins_and_cling)
}

pub view ShelfPanel() {
  <section class="shelf" aria-label="Shelf">
    <header>
      <h2>"Shelf"</h2>
    </header>
    if shelf.access == :refused {
      <p class="hint">"This browser won’t let the page read its shelf."</p>
    } else if shelf.access == :granted and shelf.entries.is_empty() {
      <p class="hint">"It’s empty. Keep a picture, and you can come back to work on it."</p>
    }
    <ul tabindex="-1">
      for entry in shelf.entries { <Card entry={entry}/> }
    </ul>
  </section>
}

view Card(entry: Entry) {
  <li>
    if entry.study is some(kept) {
      <StudyPicture id={entry.id} study={kept}/>
      <b>{kept.name}</b>
      <footer>
        <button class="small" aria-label="Open {kept.name}" on.click={open(kept)}>"Open"</button>
        <button
          class="ghost icon small"
          aria-label="Download {kept.name}"
          on.click={shelf.download(kept)}
        >
          <Icon name={icons.download}/>
        </button>
      </footer>
    } else {
      <p class="damage">"This study can’t be read."</p>
      <b>"Damaged"</b>
    }
  </li>
}
