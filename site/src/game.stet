// The puzzle that's being played, its board and the moves on it. Views read these, and change them
// only by the functions here.
import ./address
import ./board { Board }
import ./braille { Letter }
import ./commentary
import ./dictionary
import ./marks { Naming }
import ./puzzle { Group, Puzzle, Refusal }
import ./saves { save }
import ./trail { Trail }
import ./word { Word }

const first_word = "hand"

pub live word_list = dictionary.load()

pub var puzzle = first_puzzle()
var trail = Trail(Board(@puzzle.start, is_practice: saves.is_practice))
pub live board = @trail.board
pub var remark = commentary.on_board(@board, @puzzle, false)

pub live record = saves.progress.record_for(@puzzle.start)
pub live is_solved = saves.progress.has_solved(@puzzle.start)

// What's proved of a board and its starting word holds in the game only while these two agree.
tested claim @board.pieces == @puzzle.start.columns()

// No move leaves an answer on the board without counting it.
tested claim if @board.word() is some(word) and @puzzle.judge(word) is not none {
  @record.has_found(word)
}

fn puzzle_for(text: Str) -> Puzzle {
  Puzzle(Word.read(text.trim()) else fail Refusal.not_listed, @word_list)
}

fn first_puzzle() -> Puzzle {
  for text in [address.word else "", saves.progress.last_played, first_word] {
    return puzzle_for(text) catch _ { continue }
  }

  panic("the first word has no twin")
}

// Fails, and leaves the game as it was, if the word can't start a puzzle.
pub fn begin(text: Str) {
  next = puzzle_for(text)

  // Choosing the same puzzle again only clears its board, which can be undone.
  if next.start == @puzzle.start { return clear() }
  @puzzle = next
  @trail = Trail(empty_board())
  read_board()
}

fn empty_board() -> Board { Board(@puzzle.start, is_practice: @board.is_practice) }

// A word counts as soon as it's on the board with no cell unread, so every move ends here.
fn read_board() {
  // The prover allows for a save changing any var, so app.stet's claim needs these read just once.
  (shown, playing) = (@board, @puzzle)
  var is_new = false
  if shown.word() is some(word) and playing.judge(word) is not none {
    is_new = not @record.has_found(word)
    save(:progress(playing.start, :found(word)))
  }

  @remark = commentary.on_board(shown, playing, is_new)
}

fn move_to(take next: Board) {
  @trail.move_to(next)
  read_board()
}

// Moves a piece down to the first gap, or back up if it's already been used.
pub fn toggle(piece: Size) {
  move(piece, if @board.slot_of(piece) is none { @board.first_gap() } else { none })
}

// With no slot, the piece goes back to where it was cut from.
pub fn move(piece: Size, to: Size?) {
  from = @board.slot_of(piece)
  if to == from { return }
  var next = @board
  if to is some(slot) { next.put(piece, slot) } else if from is some(slot) { next.take_out(slot) }

  move_to(next)
}

pub fn swap_halves(cell: Size) {
  var next = @board
  next.swap_halves(cell)
  move_to(next)
}

// A letter that's typed, or pressed on the chart.
pub fn enter_letter(letter: Letter) {
  if @board.is_practice { name_cell(letter) } else { write(letter) }
}

fn name_cell(guess: Letter) {
  var next = @board
  named = next.name_first_unread() else {
    @remark = commentary.on_nothing_to_name(@remark.mood)
    return
  }

  save(:naming(Naming { start: @puzzle.start, letter: named.letter, guess }))
  move_to(next)
  @remark.begin_with_verdict(named, guess, @board)
}

fn write(letter: Letter) {
  var next = @board
  next.write(letter) catch obstacle {
    @remark = commentary.on_obstacle(letter, obstacle)
    return
  }

  left_out = @remark.left_out
  move_to(next)
  if left_out is some(latest) { @remark.add_reminder(latest) }
}

pub fn erase() {
  var next = @board
  next.erase_last_cell()
  move_to(next)
}

pub fn clear() { move_to(empty_board()) }

// Only the board goes back. What the step earned or cost has been saved, and stays.
pub fn undo() {
  if @trail.undo() {
    read_board()
    @remark.begin_with_undone()
  } else {
    @remark = commentary.on_nothing_to_undo()
  }
}

pub fn set_practice(is_on: Bool) { save(:switch(is_on)) }

// The board follows the saved switch, whether this tab turned it or another did.
task follow_switch {
  restart on saves.is_practice

  if @board.is_practice != saves.is_practice {
    @trail.set_practice(saves.is_practice)
    read_board()
  }
}

pub fn ask_for_hint(group: Group) {
  (start, words) = (@puzzle.start, @puzzle.words_in(group))
  save(:progress(start, :hinted(words)))
  @remark = match @record.hint_among(words) {
    some(hint) => commentary.on_hint(hint, group)
    none => commentary.on_all_found(group, @remark.mood)
  }
}
