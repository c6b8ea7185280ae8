// A chart of the alphabet, which is also a keyboard for the letters that can still be made. In
// practice it's a keyboard for naming cells, and shows each letter's marks in place of its dots.
import ./braille { Letter }
import ./double_clicks
import ./game
import ./glyphs { Glyph }
import ./marks { marks_to_know }
import ./once_button { OnceButton }
import ./saves
import ./toolbar { Toolbar }
import ./wording

pub view Alphabet() {
  <section aria-labelledby="alphabet-title" on.mount={double_clicks.listen()}>
    <h2 id="alphabet-title">
      if game.board.is_practice {
        "You know {saves.marks.letters_known()} of {Letter.all.size} letters"
      } else {
        "Letters you can make next"
      }
    </h2>
    <Toolbar class="keys" name="letter" count={Letter.all.size} aria-label="Alphabet">
      view item(position, tabindex) {
        if game.board.is_practice {
          <PracticeKey letter={Letter.all[position]} tabindex={tabindex}/>
        } else {
          <LetterKey letter={Letter.all[position]} tabindex={tabindex}/>
        }
      }
    </Toolbar>
  </section>
}

// A letter that can't be made may still be pressed, to learn which column it needs.
view LetterKey(letter: Letter, tabindex: Int) {
  live is_possible = game.board.can_write(letter)
  live description = "{letter.capital()}, {wording.letter_dots(letter)}"

  <button
    id="letter-{Int(letter)}"
    class="plain key"
    class.possible={@is_possible}
    aria-label={if @is_possible { @description } else { "{@description}, can’t be made" }}
    tabindex={tabindex}
    on.click={game.enter_letter(letter)}
  >
    <b>{letter.capital()}</b>
    <Glyph letter={letter}/>
  </button>
}

// A second press would spend a try at the next cell, so a held Enter or a double click counts once.
view PracticeKey(letter: Letter, tabindex: Int) {
  live id: HtmlName = "letter-{Int(letter)}"

  fn press(is_by_pointer: Bool) {
    game.enter_letter(letter)
    if is_by_pointer { double_clicks.note_click(@id) }
  }

  <OnceButton
    id={@id}
    class="plain key practice"
    class.known={saves.marks.knows(letter)}
    aria-label="{letter.capital()}, {wording.marks_of(letter, saves.marks)}"
    tabindex={tabindex}
    on.press={press(value)}
  >
    <b>{letter.capital()}</b>
    <span class="marks">
      for mark in 0..marks_to_know {
        <span class.earned={mark < saves.marks.count(letter)}></span>
      }
    </span>
  </OnceButton>
}
