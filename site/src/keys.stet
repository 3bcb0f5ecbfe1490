// The keyboard: shortcuts that work anywhere, and a hand that the arrow keys move on the print.
import widgets/dialog
import widgets/shortcuts { Command }
import ./ink { Ink }
import ./loupe
import ./playback
import ./point { Point, point }
import ./poster_dialog
import ./shelf
import ./sheets_panel
import ./studio/desk
import ./studio/pointers { keyboard }
import ./tool { Tool }

type Shortcut = ink(Ink) | tool(Tool) | pin | smooth | freeze | keep | poster | help

const commands: List<Command<Shortcut>> = [
  Command { id: :ink(:cyan), label: "Take cyan", keys: "c" },
  Command { id: :ink(:magenta), label: "Take magenta", keys: "m" },
  Command { id: :ink(:yellow), label: "Take yellow", keys: "y" },
  Command { id: :ink(:black), label: "Take black", keys: "k" },
  Command { id: :tool(:pull), label: "Pull", keys: "1" },
  Command { id: :tool(:twist), label: "Twist", keys: "2" },
  Command { id: :tool(:press), label: "Press", keys: "3" },
  Command { id: :pin, label: "Pin where I let go", keys: "p" },
  Command { id: :smooth, label: "Smooth the sheet in hand", keys: "x" },
  Command { id: :freeze, label: "Freeze or resume", keys: "f" },
  Command { id: :keep, label: "Keep a study", keys: "e" },
  Command { id: :poster, label: "Make a poster", keys: "s" },
  Command { id: :help, label: "Show these keys", keys: "?" },
]

var listener = shortcuts.Listener()
var shows_help = false

pub fn run_shortcut(event: KeyEvent) {
  shortcut = @listener.press(event, commands) else return
  if event.repeat { return }
  match shortcut {
    :ink(ink) => desk.choose_ink(ink)
    :tool(tool) => desk.choose_tool(tool)
    :pin => desk.set_leaves_pins(not desk.leaves_pins)
    :smooth => sheets_panel.smooth()
    :freeze => playback.toggle()
    :keep => shelf.keep()
    :poster => poster_dialog.open()
    :help => show_help()
  }
}

fn show_help() {
  pointers.let_go_of_everything()
  @shows_help = true
}

const stride = 15.0

fn direction_of(key: Str) -> Point? {
  match key {
    "ArrowLeft" => point(-1.0, 0.0)
    "ArrowRight" => point(1.0, 0.0)
    "ArrowUp" => point(0.0, -1.0)
    "ArrowDown" => point(0.0, 1.0)
    else => none
  }
}

// Where the keyboard's hand is, while it has hold.
var hand = Point {}

pub fn work_the_print(event: KeyEvent) {
  if not event.target_is_self or event.ctrl or event.alt or event.meta { return }
  if direction_of(event.key) is some(direction) {
    move_hand(direction * (if event.shift { 4.0 * stride } else { stride }))
  } else if event.key is " " | "Enter" {
    if not event.repeat { take_hold_or_let_go() }
  } else if event.key == "Escape" {
    drop()
  } else {
    return
  }

  event.prevent_default()
}

fn move_hand(step: Point) {
  from = if pointers.is_down(keyboard) { @hand } else { loupe.target }
  @hand = pointers.within_reach(keyboard, from + step)
  pointers.drag(keyboard, @hand)
  loupe.follow(@hand)
}

fn take_hold_or_let_go() {
  if pointers.is_down(keyboard) { return pointers.release(keyboard) }
  @hand = loupe.target
  pointers.keyboard_down(@hand)
}

pub fn drop() { pointers.cancel(keyboard) }

pub view KeysHelp() {
  <button class="ghost small keys" on.click={show_help()}>"Keys"</button>
  if @shows_help {
    <dialog.Dialog aria-label="Keys" on.close={@shows_help = false}>
      <h2>"Keys"</h2>
      <p>
        "Tab to the print and aim with the arrow keys, or with Shift for longer steps. "
        "Space takes hold, and Space again lets go. The keys below work anywhere."
      </p>
      <shortcuts.Sheet commands={commands}/>
      <footer><button on.click={@shows_help = false}>"Close"</button></footer>
    </dialog.Dialog>
  }
}
