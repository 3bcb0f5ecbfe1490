// The studies that have been kept, to go back to.
import icons { Icon }
import page
import unicode
import uploads
import widgets/dialog
import ./shelf { Entry }
import ./studio/setups
import ./studio/undo
import ./study { Name, Study, longest_name }
import ./study_picture { StudyPicture }

action open(chosen: Frozen<Study>) {
  overlap if running

  cleared = setups.open(chosen)

  // On a small screen, the print may have scrolled out of sight.
  if page.rect("#print") is some(box) and box.y < 0.0 { Window.scroll_into_view("print") }
  await undo.offer_back(cleared, :pins_and_cling)
}

pub view ShelfPanel() {
  <section class="shelf" aria-label="Shelf">
    <header>
      <h2>"Shelf"</h2>
      <uploads.FileButton
        class="ghost small"
        multiple={false}
        on.files={for file in value { shelf.add(file) }}
      >
        <Icon name={icons.upload}/>"Add a file"
      </uploads.FileButton>
    </header>
    if shelf.access == :refused {
      <p class="hint">"This browser won’t let the page read its shelf."</p>
    } else if shelf.access == :granted and shelf.entries.is_empty() {
      <p class="hint">"It’s empty. Keep a picture, and you can come back to work on it."</p>
    }
    <ul tabindex="-1">
      for entry in shelf.entries { <Card entry={entry}/> }
    </ul>
  </section>
}

view Card(entry: Entry) {
  var is_renaming = false

  <li>
    if entry.study is some(kept) {
      <StudyPicture id={entry.id} study={kept}/>
      <b>{kept.name}</b>
      <footer>
        <button class="small" aria-label="Open {kept.name}" on.click={open(kept)}>"Open"</button>
        <button
          class="ghost icon small"
          aria-label="Rename {kept.name}"
          on.click={@is_renaming = true}
        >
          <Icon name={icons.pencil}/>
        </button>
        <button
          class="ghost icon small"
          aria-label="Download {kept.name}"
          on.click={shelf.download(kept)}
        >
          <Icon name={icons.download}/>
        </button>
        <button
          class="ghost icon small"
          aria-label="Delete {kept.name}"
          on.click={shelf.delete(entry)}
        >
          <Icon name={icons.trash}/>
        </button>
      </footer>
      if @is_renaming {
        <Renaming id={entry.id} name={kept.name} on.close={@is_renaming = false}/>
      }
    } else {
      <p class="damage">"This study can’t be read."</p>
      <b>"Damaged"</b>
      <footer>
        <button class="small" aria-label="Delete this damaged study" on.click={shelf.delete(entry)}>
          <Icon name={icons.trash}/>"Delete"
        </button>
      </footer>
    }
  </li>
}

view Renaming(id: Text, name: Text, on.close) {
  var typed = name

  // `maxlength` would count an emoji as two characters.
  live is_too_long = unicode.trim(@typed).char_count() > longest_name

  // A blank name leaves the old one.
  fn finish() {
    if Name.of(unicode.trim(@typed)) is some(chosen) { shelf.rename(id, chosen) }
    on.close()
  }

  <dialog.Dialog aria-label="Rename {name}" on.close={on.close()}>
    <form on.submit={finish()}>
      <label>"Name" <input autofocus aria-invalid={@is_too_long} value={edit @typed}/></label>
      <p class="hint" role="status">
        if @is_too_long { "That’s too long. " }
        "A name can have up to {longest_name} characters."
      </p>
      <footer>
        <button class="primary" disabled={@is_too_long}>"Rename"</button>
        <button type="button" on.click={on.close()}>"Cancel"</button>
      </footer>
    </form>
  </dialog.Dialog>
}
