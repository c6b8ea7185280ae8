import ./helpers { spelled }

fn board_with(start: Str, typed: Str) -> Board {
  var board = Board(spelled(start))
  for letter in spelled(typed).letters { board.write(letter) }
  board
}

test "the columns of HAT can be paired afresh as BET" {
  var board = Board(spelled("hat"))
  for slot, piece in [5, 3, 2, 1, 4, 0] { board.put(piece, slot) }
  expect board.word() == spelled("bet")
  board.swap_halves(1)
  expect board.word() == spelled("bit")
}

test "a piece that's put on another changes places with it" {
  var board = board_with("hat", "h")
  board.put(0, 1)
  expect board.slots == [1, 0, none, none, none, none]
  board.put(4, 1)
  expect board.slots == [1, 4, none, none, none, none]
}

test "a letter is refused if one of its columns is in use" {
  var board = board_with("hat", "b")
  expect board.write(:a) fails :lacks(:blank)
  expect board.write(:c) fails :lacks(:top)
  expect Letter.all.filter(letter => board.can_write(letter)) == [:d, :e, :f, :h, :i, :j, :s, :t]
  board.write(:e)
  board.write(:t)
  expect board.write(:a) fails :board_is_full
}

test "writing a letter replaces half of one" {
  var board = Board(spelled("hat"))
  board.put(3, 0)
  board.write(:a)
  expect board.slots == [2, 3, none, none, none, none]
}

test "a letter goes in the first unfinished cell, and takes nothing from a later one" {
  var board = Board(spelled("hat"))
  board.put(3, 5)
  expect board.write(:a) fails :lacks(:blank)
  board.write(:e)
  expect board.slots == [2, 1, none, none, none, 3]
  board.erase_last_cell()
  expect board.slots == [2, 1, none, none, none, none]
}

test "a word may begin in any cell, but can't have a hole, a half or a stray cell" {
  var board = board_with("hand", "hand")
  board.take_out(0)
  expect board.read(0) == :half and board.word() is none
  board.take_out(1)
  expect board.word() == spelled("and")
  board.swap_halves(1)
  expect board.read(1) == :no_letter(Cell { left: :blank, right: :top }) and board.word() is none
  board.swap_halves(1)
  board.empty_cell(2)
  expect board.word() is none
  board.erase_last_cell()
  expect board.word() == spelled("a")
}

type Move = put(u8, u8) | take_out(u8) | swap_halves(u8) | write(Letter) | erase

test "whatever is spelled fits in the starting word" (moves: List<Move>) {
  start = spelled("zebra")
  var board = Board(start)
  for move in moves {
    match move {
      :put(piece, slot) => board.put(piece % 10, slot % 10)
      :take_out(slot) => board.take_out(slot % 10)
      :swap_halves(cell) => board.swap_halves(cell % 5)
      :write(letter) => if board.can_write(letter) { board.write(letter) }
      :erase => board.erase_last_cell()
    }

    if board.word() is some(made) { expect made.fits_in(start) }
  }
}

test "a word can be written for just as long as it fits" (start: Word, letters: List<Letter>) {
  var board = Board(start), written = List<Letter>()
  for letter in letters {
    longer = Word { letters: written + [letter] }
    expect board.can_write(letter) == longer.fits_in(start)
    if board.can_write(letter) {
      board.write(letter)
      written.push(letter)
      expect board.word() == longer
    }
  }
}

fn unread_cells(board: Board) -> List<Int> {
  List
    .filled_by(board.slots.size / 2, cell => Int(cell))
    .filter(cell => board.read(cell) is :unread(_))
}

fn practice_with(start: Str, shown: Str) -> Board {
  var board = board_with(start, shown)
  board.set_practice(true)
  board
}

test "in practice a new letter is unread, and holds back the word until practice is turned off" {
  var board = practice_with("hand", "be")
  board.put(6, 4)
  expect unread_cells(board).is_empty() and board.preview(7) is none
  board.put(7, 5)
  expect board.readings() == [:letter(:b), :letter(:e), :unread(Letter.d.cell()), :empty]
  expect board.word() is none
  board.set_practice(false)
  expect board.word() == spelled("bed")
  board.set_practice(true)
  expect board.word() == spelled("bed")
}

test "two columns that change places leave both cells unread, even if they look the same" {
  var board = practice_with("hand", "bed")
  board.put(2, 2)
  expect unread_cells(board).is_empty()
  board.put(2, 4)
  expect unread_cells(board) == [1, 2]
  board.take_out(2)
  expect unread_cells(board) == [2] and board.read(1) == :half
}

test "swapping a cell's halves leaves it unread if it's then a letter, even the same one" {
  var board = practice_with("hand", "cb")
  board.swap_halves(0)
  board.swap_halves(1)
  expect unread_cells(board) == [0] and board.read(1) is :no_letter(_)
  board.swap_halves(1)
  expect unread_cells(board) == [0, 1]
}
