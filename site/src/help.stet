// The dialog that explains the puzzle.
import widgets/shortcuts
import ./board { Board }
import ./game
import ./keys
import ./modal { Modal }
import ./pieces { Pieces, Threads }
import ./word { Word }

const example_start = Word { letters: [:c, :o, :d] }
const example_twin = Word { letters: [:d, :i, :m] }

pub view Help(on.close) {
  live is_practice = game.board.is_practice
  live ways: Text = if @is_practice {
    "Click them or drag them."
  } else {
    "Click them, drag them, or type a letter."
  }

  <Modal title="How to play" on.close={on.close()}>
    <div class="halves">
      <Example/>
      <ol>
        <li>
          <strong>"A braille letter is two columns. "</strong>
          "Dots 1, 2 and 3 run down the left, and 4, 5 and 6 down the right."
        </li>
        <li>
          <strong>"Pair the columns afresh. "</strong>
          "{@ways} A column can go on either side, but it’s never flipped, and it’s used only once in a word. Blank columns count too."
        </li>
        <li>
          <strong>"Collect words. "</strong>
          "A listed word of three letters or more counts as soon as it’s on the board"
          if @is_practice { " with no cell unread." } else { "." }
        </li>
        <li>
          <strong>"Find a twin. "</strong>
          "That’s a word that uses every column at once. There’s always at least one."
        </li>
      </ol>
    </div>
    <h3>"Practice"</h3>
    <div class="halves practice">
      <p>
        <strong>"Read each cell. "</strong>
        "With the Practice switch on, you pair the columns yourself, and a new letter shows only its dots. Type a letter, or press it on the chart, to name the leftmost unread cell. The cell then shows its letter. Undo hides it again, but every try counts. A word counts once no cell is unread, even if you missed some."
      </p>
      <p>
        <strong>"Earn marks. "</strong>
        "Name a letter rightly in three different puzzles, and you know it. It earns no mark where the starting word has it, or in the puzzle where you last missed it. A wrong name takes away all the marks of the cell’s true letter, and Undo doesn’t bring them back."
      </p>
    </div>
    <h3>"Keys"</h3>
    <div class="halves keys">
      <dl class="shortcuts">
        <div>
          <dt>
            if @is_practice { "Name an unread cell" } else { "Write a letter" }
          </dt>
          <dd><kbd>"A"</kbd>" to "<kbd>"Z"</kbd></dd>
        </div>
        if not @is_practice {
          <div><dt>"After typing, start another word"</dt><dd><kbd>"Enter"</kbd></dd></div>
        }
        <div>
          <dt>"Move among the columns"</dt>
          <dd><kbd>"←"</kbd>" "<kbd>"→"</kbd>" "<kbd>"↑"</kbd>" "<kbd>"↓"</kbd></dd>
        </div>
        <div><dt>"Use a column, or put it back"</dt><dd><kbd>"Space"</kbd></dd></div>
        <div>
          <dt>{keys.undo_command.label}</dt>
          <dd><kbd>"Ctrl+Z"</kbd>" or "<kbd>"Cmd+Z"</kbd></dd>
        </div>
      </dl>
      <shortcuts.Sheet commands={keys.sheet_commands}/>
    </div>
  </Modal>
}

fn example_board() -> Board {
  var example = Board(example_start)
  for letter in example_twin.letters {
    example.write(letter) catch _ { panic("the example isn't a twin") }
  }

  example
}

view Example() {
  live example = example_board()

  <figure>
    <div class="weave" aria-hidden="true">
      <Letters word={example_start}/>
      <div class="picture"><Threads board={@example}/><Pieces board={@example}/></div>
      <Letters word={example_twin}/>
    </div>
    <figcaption>
      "{example_start.capitals()} and {example_twin.capitals()} are the same six columns."
    </figcaption>
  </figure>
}

view Letters(word: Word) {
  <div class="letters">
    for i, letter in word.letters key i { <b>{letter.capital()}</b> }
  </div>
}
