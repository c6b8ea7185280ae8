// The starting word above, and the cells that the player is making below.
import icons { Icon }
import ./board { Reading }
import ./game
import ./rows { Rows }
import ./wording

pub view Stage() {
  <div class="stage weave" style.--cells={game.puzzle.start.letters.size}>
    <ol class="captions start" aria-label="Starting word">
      for i, letter in game.puzzle.start.letters key i {
        <li><Caption reading={:letter(letter)}/></li>
      }
    </ol>
    <Rows/>
    <ol class="captions made" aria-label="Your word">
      for i, reading in game.board.readings() key i {
        <li>
          <Caption reading={reading}/>
          if reading != :empty { <SwapButton cell={i}/> }
        </li>
      }
    </ol>
  </div>
}

view Caption(reading: Reading) {
  match reading {
    :empty => <span class="sr-only">"empty"</span>
    :half => <b class="unfinished">"½"</b>
    :no_letter(cell) => {
      <b class="stray">"?"</b>
      <small>{wording.cell_dots(cell)}</small>
    }
    :unread(cell) => {
      <b class="unread" aria-hidden="true">"_"</b>
      <span class="sr-only">"unread"</span>
      <small>{wording.cell_dots(cell)}</small>
    }
    :letter(letter) => {
      <b>{letter.capital()}</b>
      <small>{wording.letter_dots(letter)}</small>
    }
  }
}

view SwapButton(cell: Size) {
  <button
    class="plain swap"
    aria-label="Swap the halves of cell {cell + 1}"
    data-tip="Swap halves"
    data-tip-side="bottom"
    on.click={game.swap_halves(cell)}
  >
    <Icon name={icons.arrow_left_right}/>
  </button>
}
