// The keys that work anywhere on the page.
import widgets/shortcuts
import ./braille { Letter }
import ./game

pub type Shortcut = erase | clear

pub const commands = [
  shortcuts.Command { id: Shortcut.erase, label: "Erase the last letter", keys: "backspace" },
  shortcuts.Command { id: Shortcut.clear, label: "Clear the board", keys: "escape" },
]

var listener = shortcuts.Listener()

pub fn press(event: KeyEvent) {
  if @listener.press(event, commands) is some(shortcut) {
    run(shortcut)
  } else if letter_typed(event) is some(letter) {
    event.prevent_default()
    game.write(letter)

    // People end a typed word with Enter, which mustn't press whichever button they last used.
    Window.focus("board")
  }
}

fn run(shortcut: Shortcut) {
  match shortcut {
    :erase => game.erase()
    :clear => game.clear()
  }
}

fn letter_typed(event: KeyEvent) -> Letter? {
  if event.ctrl or event.alt or event.meta or event.repeat { return none }
  Letter.from_name(event.key.lower_ascii())
}
