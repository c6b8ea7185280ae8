// A puzzle that cuts a braille word into columns, to be paired afresh as other words.
import icons { Icon }
import widgets/floating
import widgets/toasts
import widgets/tooltips
import ./alphabet { Alphabet }
import ./board { Board }
import ./commentary
import ./dialogs { Dialogs }
import ./findings { Findings }
import ./game
import ./keys
import ./marks { Marks }
import ./play_area { PlayArea }
import ./progress { Progress }
import ./puzzle { Puzzle }
import ./saves

// Whatever a handler does, it saves a find only if the board spelled it, and only under the puzzle
// that accepted it.
claim before Progress.add_found(_, start, word) {
  Board.word returned some(word)
    and any Puzzle.judge(puzzle, judged) returned some(_) {
      puzzle.start == start and judged == word
    }
}

// By the time that a move's sentence is made, any answer on the board has been added to its puzzle.
claim before commentary.on_board(board, puzzle, _) {
  if board.word() is some(word) and puzzle.judge(word) is not none {
    Progress.add_found(_, puzzle.start, word) returned _
  }
}

// Whatever a handler does, it changes marks only for the true letter of a cell that was unread.
claim before Marks.note(_, naming) {
  any Board.name_first_unread returned some(named) { named.letter == naming.letter }
}

// Whatever a handler does, it stores things only by `saves.save`, which changes progress by a
// method of Progress. No such method loses a find, a hint or a star.
claim never uses Storage.set except [saves.save]

view Page() {
  if not saves.is_ready { return }

  <div class="page" on.keydown={keys.press(event)} on.mount={keys.listen_for_escape()}>
    <header>
      <img src="/icon.svg" alt="" width="36" height="36"/>
      <hgroup>
        <h1>"Half a Braille Letter"</h1>
        <p>"Pair the columns afresh to find the words hiding in the same dots."</p>
      </hgroup>
      <label>
        <input
          type="checkbox"
          role="switch"
          checked={game.board.is_practice}
          on.change={game.set_practice(checked)}
        />
        "Practice"
      </label>
      <button on.click={dialogs.open(:help)}><Icon name={icons.book_open}/>"How to play"</button>
      <button on.click={dialogs.open(:chooser(focuses_field: false))}>
        <Icon name={icons.scissors}/>"Choose a word"
      </button>
    </header>
    <main>
      <div class="stack"><PlayArea/><Alphabet/></div>
      <Findings/>
    </main>
    <Dialogs/>
    <toasts.ToastList/>
    <tooltips.Tooltips placement={floating.Placement { side: :top, align: :center }}/>
  </div>
}
