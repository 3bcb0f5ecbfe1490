// The four sheets, to choose from, to lift off the table and to restack.
import icons { Icon }
import extra/sortable { Sortable }
import ./ink { Ink }
import ./playback
import ./proof_canvas { ProofCanvas }
import ./studio/desk
import ./studio/setups
import ./studio/undo

pub action smooth() {
  overlap if running

  await undo.offer_back(setups.smooth(), :pins)
}

pub view SheetsPanel() {
  <section class="sheets">
    <header>
      <h2>"Sheet in hand"</h2>
      <small>"Top first. Restack them, and no color changes."</small>
    </header>
    <Sortable
      items={desk.order}
      id={ink => ink}
      name={ink => ink.label}
      label="The stack of sheets"
      flow={:across}
      on.move={desk.restack(value.from.index, value.to.index)}
    >
      view row(ink) { <SheetTile ink={ink}/> }
    </Sortable>
    <div class="setting smooth">
      <button class="small" disabled={not desk.has_a_sheet_in_hand} on.click={smooth()}>
        <Icon name={icons.paint_roller}/>"Smooth {desk.ink.name}"
      </button>
      <small>"Unpins it, and lays it flat."</small>
    </div>
  </section>
}

view SheetTile(ink: Ink) {
  live is_on_table = playback.shown.is_on_table(ink)

  <div class="tile ink-{ink.name}" class.lifted={not @is_on_table}>
    <button
      class="plain choose"
      aria-label={ink.label}
      aria-pressed={desk.ink == ink and @is_on_table}
      on.click={desk.choose_ink(ink)}
    >
      <ProofCanvas surface={:thumbnail} inks={[ink]} aria-label="The {ink.name} sheet by itself"/>
      <b>{ink.label}</b>
    </button>
    <button
      class="ghost icon small lift"
      aria-label={if @is_on_table { "Lift {ink.name} off" } else { "Put {ink.name} back" }}
      on.click={desk.set_on_table(ink, not @is_on_table)}
    >
      <Icon name={if @is_on_table { icons.eye } else { icons.eye_off }}/>
    </button>
  </div>
}
