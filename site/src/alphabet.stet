// A chart of the alphabet, which is also a keyboard for the letters that can still be made. In
// practice it's a keyboard for naming cells, and shows each letter's marks in place of its dots.
import browser
import page
import ./board { Board }
import ./braille { Letter }
import ./game
import ./glyphs { Glyph }
import ./marks { marks_to_know }
import ./saves
import ./toolbar { Toolbar }
import ./wording

// The browser's count of clicks follows the person's own settings, but it starts again if the
// pointer slips, and some browsers don't count taps.
const double_click_time = 500ms

// A click or a tap on a key in practice: where the key was, and the board that the click left.
data Click { key: Text, box: page.Rect, time: MonotonicTime, board: Board }

var latest_click: Click? = none

fn click_practice_key(letter: Letter, event: PointerEvent) {
  key = "#letter-{Int(letter)}"
  box = page.rect(key) else panic("a key isn't drawn")
  game.enter_letter(letter)
  if event.click_count > 0 {
    @latest_click = Click { key, box, time: Clock.monotonic(), board: game.board }
  }
}

// The rest of a double click would be a try at the next cell. A longer sentence may have moved the
// chart by then, and Stet's own guard against that misses a slow or shaky one. So this hears clicks
// at the window, whatever they land on.
fn drop_extra_click(event: MouseEvent) {
  earlier = @latest_click.take() else return
  pointer = page.Rect { x: event.client_x, y: event.client_y, width: 1.0, height: 1.0 }
  is_on_key = event.target?.as<Element>()?.closest(earlier.key) is not none
  is_quick = event.detail > 1 or Clock.monotonic() - earlier.time < double_click_time
  if event.detail == 0 or not is_quick or game.board != earlier.board { return }
  if is_on_key or pointer.overlaps(earlier.box) {
    event.prevent_default()
    event.stop_propagation()
    @latest_click = Click { ..earlier, time: Clock.monotonic() }
  }
}

pub view Alphabet() {
  <section
    aria-labelledby="alphabet-title"
    on.mount={window.on_click(click => drop_extra_click(click), capture: true)}
  >
    <h2 id="alphabet-title">
      if game.board.is_practice {
        "You know {saves.marks.letters_known()} of {Letter.all.size} letters"
      } else {
        "Letters you can make next"
      }
    </h2>
    <Toolbar class="keys" name="letter" count={Letter.all.size} aria-label="Alphabet">
      view item(position, tabindex) {
        if game.board.is_practice {
          <PracticeKey letter={Letter.all[position]} tabindex={tabindex}/>
        } else {
          <LetterKey letter={Letter.all[position]} tabindex={tabindex}/>
        }
      }
    </Toolbar>
  </section>
}

// A letter that can't be made may still be pressed, to learn which column it needs.
view LetterKey(letter: Letter, tabindex: Int) {
  live is_possible = game.board.can_write(letter)
  live description = "{letter.capital()}, {wording.dots(letter.cell().dots())}"

  <button
    id="letter-{Int(letter)}"
    class="plain key"
    class.possible={@is_possible}
    aria-label={if @is_possible { @description } else { "{@description}, can’t be made" }}
    tabindex={tabindex}
    on.click={game.enter_letter(letter)}
  >
    <b>{letter.capital()}</b>
    <Glyph letter={letter}/>
  </button>
}

// A held Enter would press the key again, and spend a try at the next cell.
view PracticeKey(letter: Letter, tabindex: Int) {
  <button
    id="letter-{Int(letter)}"
    class="plain key practice"
    class.known={saves.marks.knows(letter)}
    aria-label="{letter.capital()}, {wording.marks_of(letter, saves.marks)}"
    tabindex={tabindex}
    on.click={click_practice_key(letter, event)}
    on.keydown.enter.prevent={if not event.repeat { game.enter_letter(letter) }}
  >
    <b>{letter.capital()}</b>
    <span class="marks">
      for mark in 0..marks_to_know {
        <span class.earned={mark < saves.marks.count(letter)}></span>
      }
    </span>
  </button>
}
