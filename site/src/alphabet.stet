// A chart of the alphabet, which is also a keyboard for the letters that can still be made.
import ./braille { Letter }
import ./game
import ./glyphs { Glyph }
import ./toolbar { Toolbar }
import ./wording

pub view Alphabet() {
  <section aria-labelledby="alphabet-title">
    <h2 id="alphabet-title">"Letters you can make next"</h2>
    <Toolbar class="keys" name="letter" count={Letter.all.size} aria-label="Alphabet">
      view item(position, tabindex) {
        <LetterKey letter={Letter.all[position]} tabindex={tabindex}/>
      }
    </Toolbar>
  </section>
}

// A letter that can't be made may still be pressed, to learn which column it needs.
view LetterKey(letter: Letter, tabindex: Int) {
  live is_possible = game.board.can_write(letter)
  live description = "{letter.capital()}, {wording.dots(letter.cell().dots())}"

  <button
    id="letter-{Int(letter)}"
    class="plain key"
    class.possible={@is_possible}
    aria-label={if @is_possible { @description } else { "{@description}, can’t be made" }}
    tabindex={tabindex}
    on.click={game.enter_letter(letter)}
  >
    <b>{letter.capital()}</b>
    <Glyph letter={letter}/>
  </button>
}
