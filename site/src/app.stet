// The page, and the claims that cover all of it.
import site
import widgets/dialog
import widgets/toasts
import ./angles_panel { AnglesPanel }
import ./cling { Bonds }
import ./keys { KeysHelp }
import ./moment_panel { MomentPanel }
import ./opening
import ./poster_dialog { PosterDialog }
import ./rig { Rig }
import ./sheets_panel { SheetsPanel }
import ./shelf_panel { ShelfPanel }
import ./stage { Stage }
import ./studio/clock
import ./studio/desk
import ./studio/pointers
import ./studio/rubber
import ./studio/setups
import ./tools_panel { ToolsPanel }
import ./trick { Trick }
import ./tricks_panel { TricksPanel }
import ./shelf

const config = site.Config { base: "./", wasm: ["site/src/printer"] }

// The page pulls out pins only through the three functions that its pin controls call.
claim never uses Rig.remove_all_pins except [setups.remove_all_pins]
claim never uses Rig.remove_pin except [rubber.remove_pin, setups.remove_all_pins]
claim never uses rubber.remove_pin except [pointers.end_touch, stage.pull_out_by_key]
claim never uses setups.remove_all_pins except [tools_panel.pull_out_pins]
claim never uses Rig.smooth except [setups.smooth]
claim never uses setups.smooth except [sheets_panel.smooth]

// Sheets bond only in the rubber's rub, which minds the freeze, or as a trick sets up its own rig.
claim never uses Bonds.press except [rubber.rub, Trick.set_up]

// The only other bonds are those of a study that's opened.
claim never uses Bonds.from_before except [opening.laid_out]
claim never uses opening.laid_out except [setups.open]

// Only these write to the shelf, and the first two claim that they remove nothing.
claim never uses Storage.set_file except [shelf.shelve, shelf.store_renamed, shelf.delete]

// Sheets part only in a tick, and the page only ticks by its clock, at the cling that's set.
claim never uses Bonds.part except [Rig.step]
claim never uses Rig.step except [rubber.step_rig]
claim never uses rubber.step_rig except [clock.animate]

// Whatever replaces the table is handed what was on it, so work can't be dropped by accident.
claim never uses setups.restore except [setups.swap_in]
claim never uses desk.restore except [setups.restore]
claim never uses pointers.start_afresh except [setups.restore]
claim never uses rubber.restore except [setups.restore]

view Page() {
  <main class="studio dark" on.keydown={keys.run_shortcut(event)}>
    <header class="masthead">
      <h1>"Parrot " <span>"on Four Rubber Sheets"</span></h1>
      <p>"This picture is four screens of dots, and they stretch. Grab one."</p>
      <KeysHelp/>
    </header>
    <Stage/>
    <div class="desk">
      <SheetsPanel/>
      <ToolsPanel/>
      <TricksPanel/>
      <MomentPanel/>
      <AnglesPanel/>
    </div>
    <ShelfPanel/>
    <PosterDialog/>
    <dialog.ConfirmDialog/>
    <toasts.ToastList/>
  </main>
}
