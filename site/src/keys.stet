// The keys that work anywhere on the page.
import browser
import widgets/shortcuts
import ./braille { Letter }
import ./dialogs
import ./game

pub type Shortcut = erase | clear | undo | hint | choose

// As a constant, this would stop the proof of app.stet's claim, which can't work out a `Keys`.
pub live commands = [
  shortcuts.Command { id: Shortcut.erase, label: "Erase the last letter", keys: "backspace" },
  shortcuts.Command { id: Shortcut.clear, label: "Clear the board", keys: "escape" },
  shortcuts.Command { id: Shortcut.undo, label: "Undo the last step", keys: "mod+z" },
  shortcuts.Command { id: Shortcut.hint, label: "Get a hint for a twin", keys: "?" },
  shortcuts.Command { id: Shortcut.choose, label: "Choose another word", keys: "/" },
]

var listener = shortcuts.Listener()

pub fn press(event: KeyEvent) {
  if @listener.press(event, @commands) is some(shortcut) {
    run(shortcut, event.repeat)
  } else if letter_typed(event) is some(letter) {
    event.prevent_default()
    game.enter_letter(letter)

    // People end a typed word with Enter, which mustn't press whichever button they last used.
    // In practice they name a cell and go on with the columns, so the focus stays.
    if not game.board.is_practice { Window.focus("board") }
  } else if event.key is "ArrowLeft" | "ArrowRight" and not has_modifier(event) {
    // A toolbar keeps its own arrows, so the focus is somewhere else.
    Window.focus("piece-0")
  }
}

fn run(shortcut: Shortcut, is_repeat: Bool) {
  match shortcut {
    :erase => game.erase()
    :clear => {}  // The rows have already heard it, through `Escape`.
    :undo => if not is_repeat { game.undo() }  // There's no redo.
    :hint => if not is_repeat { game.ask_for_hint(:twins) }  // A hint can't be taken back.
    :choose => dialogs.open(:chooser(focuses_field: true))
  }
}

fn letter_typed(event: KeyEvent) -> Letter? {
  if has_modifier(event) or event.repeat { return none }
  Letter.from_name(event.key.lower_ascii())
}

fn has_modifier(event: KeyEvent) -> Bool { event.ctrl or event.alt or event.meta }

// Hears Escape anywhere outside a dialog. A tooltip keeps that key from every `on.keydown`, so this
// listens at the window, before the key goes down into the page.
pub view Escape(on.press) {
  <span
    hidden
    on.mount={window.on_keydown(key => if is_escape(key) { on.press() }, capture: true)}
  ></span>
}

// A repeat doesn't count, or a long press that ends a dialog or a drag would clear the board too.
// Nor does the copy of a key that Stet sends into the page when nothing has the focus.
fn is_escape(key: KeyboardEvent) -> Bool {
  is_alone = not (key.shift_key or key.ctrl_key or key.alt_key or key.meta_key)
  key.key == "Escape" and is_alone and key.is_trusted and not key.repeat and not dialogs.is_open
}
