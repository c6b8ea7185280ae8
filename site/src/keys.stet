// The keys that work anywhere on the page.
import browser
import widgets/shortcuts
import ./braille { Letter }
import ./dialogs
import ./game
import ./presses

pub type Shortcut = erase | clear | undo | hint | choose

// As constants, these would stop the proof of app.stet's claim, which can't work out a `Keys`.
pub live sheet_commands = [
  shortcuts.Command { id: Shortcut.erase, label: "Erase the last letter", keys: "backspace" },
  shortcuts.Command { id: Shortcut.clear, label: "Clear the board", keys: "escape" },
  shortcuts.Command { id: Shortcut.hint, label: "Get a hint for a twin", keys: "?" },
  shortcuts.Command { id: Shortcut.choose, label: "Choose another word", keys: "/" },
]

// The help lists this apart, with both Ctrl and Cmd, where the sheet would give just one of them.
pub live undo_command = shortcuts.Command {
  id: Shortcut.undo,
  label: "Undo the last step",
  keys: "mod+z",
}

live commands = @sheet_commands[..] + [@undo_command]

var listener = shortcuts.Listener()

pub fn press(event: KeyEvent) {
  if @listener.press(event, @commands) is some(shortcut) {
    // Escape has already been run, by `listen_for_escape`.
    if shortcut != :clear { run(shortcut, event.repeat) }
  } else if letter_typed(event) is some(letter) {
    event.prevent_default()
    game.enter_letter(letter)

    // People end a typed word with Enter, which mustn't press whichever button they last used.
    // In practice they name a cell and go on with the columns, so the focus stays.
    if not game.board.is_practice { Window.focus("board") }
  } else if event.key is "ArrowLeft" | "ArrowRight" and not has_modifier(event) {
    // A toolbar keeps its own arrows, so the focus is somewhere else.
    Window.focus("piece-0")
  }
}

// A tooltip keeps Escape from every `on.keydown`, so this listens at the window, before the key
// goes down into the page.
pub fn listen_for_escape() {
  window.on_keydown(key => if is_escape(key) { run(:clear, key.repeat) }, capture: true)
}

// When nothing has the focus, Stet sends an untrusted copy of the key into the page as well.
fn is_escape(key: KeyboardEvent) -> Bool {
  is_alone = not (key.shift_key or key.ctrl_key or key.alt_key or key.meta_key)
  key.key == "Escape" and is_alone and key.is_trusted and not dialogs.is_open
}

fn run(shortcut: Shortcut, is_repeat: Bool) {
  if is_repeat and not repeats_when_held(shortcut) { return }
  match shortcut {
    :erase => game.erase()
    :clear => if presses.is_any_under_way { presses.give_up_all() } else { game.clear() }
    :undo => game.undo()
    :hint => game.ask_for_hint(:twins)
    :choose => dialogs.open(:chooser(focuses_field: true))
  }
}

table repeats_when_held(shortcut: Shortcut) -> Bool {
  :erase or :choose => true
  :clear            => false  // An Escape that ends a dialog or a drag would go on to clear the board.
  :undo             => false  // There's no redo.
  :hint             => false  // A hint can't be taken back.
}

fn letter_typed(event: KeyEvent) -> Letter? {
  if has_modifier(event) or event.repeat { return none }
  Letter.from_name(event.key.lower_ascii())
}

pub fn has_modifier(event: KeyEvent) -> Bool { event.ctrl or event.alt or event.meta }
