// Where the player has put each column. A piece is one of the starting word's columns, known by its
// place in that word. A slot is half of a new cell: slots 0 and 1 make cell 0, and so on.
import ./braille { Cell, Column, Letter, Side }
import ./word { Word, twin_exactly_when_as_long }

part proofs/board

// The slots hold only the pieces' numbers, so no move has a way to flip a column.
pub type Board {
  pub readonly pieces: List<Column>,
  pub readonly slots: List<Size?>,
  pub readonly is_practice: Bool,
  // For each cell, whether it's unread if it holds a letter. This can be true of a cell that holds
  // none, where it means nothing, so ask `read` whether a cell is unread.
  unread_if_letter: List<Bool>,
}
  claim @slots.size == @pieces.size
  claim @slots.size % 2 == 0
  claim every slot in @slots {
    if slot is some(piece) { piece < @pieces.size }
  }
  // No piece is in two slots.
  claim every i, first in @slots {
    every j, second in @slots { i == j or first is none or first != second }
  }
  claim 2 * @unread_if_letter.size == @slots.size
  // With practice off, every letter shows.
  claim @is_practice or every unread in @unread_if_letter { not unread }
  // This holds of every move, including one that's added later.
  claim every pub method except [set_practice, name_first_unread] {
    just_new_letters_are_unread(old self, self)
  }

spec fn holds(board: Board, cell: Size, letter: Letter) -> Bool {
  board.column_in(2 * cell) == letter.left and board.column_in(2 * cell + 1) == letter.right
}

spec fn holds_a_letter(board: Board, cell: Size) -> Bool {
  any letter: Letter { holds(board, cell, letter) }
}

spec fn is_unread(board: Board, cell: Size) -> Bool {
  board.unread_if_letter[cell] and holds_a_letter(board, cell)
}

// In practice, a letter is unread if either half of its cell has changed. The rest stay as they
// were.
spec fn just_new_letters_are_unread(was: Board, now: Board) -> Bool {
  now.is_practice == was.is_practice
    and now.slots.size == was.slots.size
    and every cell in 0..now.unread_if_letter.size {
      is_same = now.slots[2 * cell] == was.slots[2 * cell]
        and now.slots[2 * cell + 1] == was.slots[2 * cell + 1]
      is_unread(now, cell)
        == if is_same {
          is_unread(was, cell)
        } else {
          now.is_practice and holds_a_letter(now, cell)
        }
    }
}

pub fn Board.new(start: Word, is_practice: Bool = false) -> Board {
  claim result.pieces == start.columns()
  claim result.is_empty() and result.is_practice == is_practice

  pieces = start.columns()
  Board {
    slots: List.filled(pieces.size, none),
    pieces,
    is_practice,
    unread_if_letter: List.filled(start.letters.size, false),
  }
}

pub fn Board.set_practice(edit self, is_on: Bool) {
  claim @is_practice == is_on and @pieces == old @pieces and @slots == old @slots
  claim every cell in 0..@unread_if_letter.size {
    is_unread(self, cell) == (is_on and is_unread(old self, cell))
  }

  if not is_on { @unread_if_letter.fill(false) }
  @is_practice = is_on
}

pub fn Board.is_empty(self) -> Bool {
  claim result == every slot in @slots { slot is none }

  @slots.all(slot => slot is none)
}

pub fn Board.slot_of(self, piece: Size) -> Size? {
  claim if result is some(slot) {
    @slots[slot] == piece
  } else {
    every slot in @slots { slot != piece }
  }

  @slots.find_where(slot => slot == piece)
}

pub fn Board.first_gap(self) -> Size? {
  claim if result is some(gap) { @slots[gap] is none }
  claim every slot in 0..(result else @slots.size) { @slots[slot] is not none }

  @slots.find_where(slot => slot is none)
}

pub fn Board.column_in(self, slot: Size) -> Column? {
  // A piece has the same dots in any slot, on either side of a cell.
  claim if @slots[slot] is some(piece) { result == @pieces[piece] } else { result is none }

  @pieces[try @slots[slot]]
}

// Whatever was in the slot goes to where the piece came from, which may be off the board.
pub fn Board.put(edit self, piece: Size, slot: Size) {
  require piece < @pieces.size and slot < @slots.size
  claim @pieces == old @pieces
  claim @slots[slot] == piece
  claim every other, was in old @slots {
    other == slot or @slots[other] == if was == piece { (old @slots)[slot] } else { was }
  }

  if @slot_of(piece) is some(from) {
    if from == slot { return }
    @slots.swap(from, slot)
    @unread_if_letter[from / 2] = @is_practice
  } else {
    @slots[slot] = piece
  }

  @unread_if_letter[slot / 2] = @is_practice
}

pub fn Board.take_out(edit self, slot: Size) {
  claim @pieces == old @pieces
  claim every i, was in old @slots {
    if i == slot { @slots[i] is none } else { @slots[i] == was }
  }

  @slots[slot] = none
}

spec fn differ_only_in(cell: Int, one: Board, other: Board) -> Bool {
  one.slots.size == other.slots.size
    and every i, slot in one.slots { i / 2 == cell or slot == other.slots[i] }
}

pub fn Board.swap_halves(edit self, cell: Size) {
  claim @pieces == old @pieces
  claim @slots[2 * cell] == (old @slots)[2 * cell + 1]
  claim @slots[2 * cell + 1] == (old @slots)[2 * cell]
  claim differ_only_in(cell, self, old self)

  @slots.swap(2 * cell, 2 * cell + 1)
  @unread_if_letter[cell] = @is_practice
}

fn Board.empty_cell(edit self, cell: Size) {
  @take_out(2 * cell)
  @take_out(2 * cell + 1)
}

spec fn is_last_filled(board: Board, slot: Int) -> Bool {
  every i, held in board.slots { i < slot or (held is none) == (i > slot) }
}

pub fn Board.erase_last_cell(edit self) {
  claim @pieces == old @pieces
  claim if (old self).is_empty() { identical(self, old self) }
  claim every last in 0..@slots.size {
    if is_last_filled(old self, last) {
      @read(last / 2) == :empty and differ_only_in(last / 2, self, old self)
    }
  }

  if @slots.find_last_where(slot => slot is not none) is some(last) { @empty_cell(last / 2) }
}

// Why a letter can't be written.
pub type Obstacle = board_is_full | lacks(Column)

// The piece has these dots, and no other cell is using it.
spec fn can_supply(board: Board, cell: Int, piece: Int, column: Column) -> Bool {
  0 <= piece < board.pieces.size
    and board.pieces[piece] == column
    and every i, slot in board.slots {
      if slot is some(held) and held == piece { i / 2 == cell }
    }
}

// There's an unfinished cell, and two different pieces can make the letter in it.
spec fn has_room_and_pieces(board: Board, letter: Letter) -> Bool {
  gap = board.first_gap() else return false
  any left in 0..board.pieces.size {
    can_supply(board, gap / 2, left, letter.left) and any right in 0..board.pieces.size {
      right != left and can_supply(board, gap / 2, right, letter.right)
    }
  }
}

// The letter needs this column, or two of it, and the first unfinished cell can't have that many.
spec fn is_short_of(board: Board, letter: Letter, column: Column) -> Bool {
  gap = board.first_gap() else return false
  if column != letter.left and column != letter.right { return false }
  if letter.left == letter.right { return not has_room_and_pieces(board, letter) }
  every piece in 0..board.pieces.size { not can_supply(board, gap / 2, piece, column) }
}

// Fills the first unfinished cell with the letter. A column that's alone there can be used for it.
pub fn Board.write(edit self, letter: Letter) {
  claim @pieces == old @pieces
  claim if fails { identical(self, old self) }
  claim succeeds == has_room_and_pieces(old self, letter)
  claim if succeeds and (old self).first_gap() is some(gap) {
    holds(self, gap / 2, letter) and differ_only_in(gap / 2, self, old self)
  }

  // The reason for a refusal is true.
  claim (fails :board_is_full) == ((old self).first_gap() is none)
  claim if fails :lacks(column) { is_short_of(old self, letter, column) }

  cell = (@first_gap() else fail Obstacle.board_is_full) / 2
  var written = self
  written.empty_cell(cell)
  written.put(written.spare_piece(letter.left), 2 * cell)
  written.put(written.spare_piece(letter.right), 2 * cell + 1)
  self = written
}

fn Board.spare_piece(self, column: Column) -> Size {
  for piece, shape in @pieces {
    if shape == column and @slot_of(piece) is none { return piece }
  }

  fail Obstacle.lacks(column)
}

pub fn Board.can_write(self, letter: Letter) -> Bool {
  claim result == has_room_and_pieces(self, letter)

  var trial = copy self
  trial.write(letter) catch _ { return false }
  true
}

// What's shown of one of the new cells. An unread one gives only its dots.
pub type Reading = empty | half | no_letter(Cell) | unread(Cell) | letter(Letter)

pub fn Board.read(self, cell: Size) -> Reading {
  claim every letter: Letter {
    (result == :letter(letter)) == (holds(self, cell, letter) and not is_unread(self, cell))
  }

  claim (result is :unread(_)) == is_unread(self, cell)

  spec filled = Int(@slots[2 * cell] is not none) + Int(@slots[2 * cell + 1] is not none)
  claim (result == :empty) == (filled == 0) and (result == :half) == (filled == 1)
  claim if result is :no_letter(shown) | :unread(shown) {
    @column_in(2 * cell) == shown.left and @column_in(2 * cell + 1) == shown.right
  }

  match (@column_in(2 * cell), @column_in(2 * cell + 1)) {
    (some(left), some(right)) => {
      pair = Cell { left, right }
      letter = pair.letter() else return :no_letter(pair)
      if @unread_if_letter[cell] { :unread(pair) } else { :letter(letter) }
    }
    (none, none) => :empty
    else => :half
  }
}

pub fn Board.readings(self) -> List<Reading> {
  claim 2 * result.size == @slots.size
  claim every cell, reading in result { reading == @read(cell) }

  List.filled_by(@slots.size / 2, cell => @read(cell))
}

// A cell that was unread, and its true letter.
pub data NamedCell { cell: Size, letter: Letter }

// Shows the letter of the leftmost unread cell. Returns none if there isn't one.
pub fn Board.name_first_unread(edit self) -> NamedCell? {
  claim @pieces == old @pieces and @slots == old @slots and @is_practice == old @is_practice
  claim (result is none) == is_all_read(old self)
  claim if result is some(first) {
    is_unread(old self, first.cell)
      and @read(first.cell) == :letter(first.letter)
      and every cell in 0..first.cell { not is_unread(old self, cell) }
  }

  claim every cell in 0..@unread_if_letter.size {
    is_unread(self, cell) == (is_unread(old self, cell) and result?.cell != cell)
  }

  cell = try @readings().find_where(reading => reading is :unread(_))
  @unread_if_letter[cell] = false
  :letter(letter) = @read(cell) else panic("an unread cell isn't a letter")
  NamedCell { cell, letter }
}

// The letter that a spare piece would finish, if it were put in the first gap. In practice that
// letter would be unread, so there's none.
pub fn Board.preview(self, piece: Size) -> Letter? {
  claim if not @is_practice and @slot_of(piece) is none and @first_gap() is some(at) {
    every made: Letter {
      (result == made)
        == if at % 2 == 0 {
          @pieces[piece] == made.left and @column_in(at + 1) == made.right
        } else {
          @column_in(at - 1) == made.left and @pieces[piece] == made.right
        }
    }
  } else {
    result is none
  }

  if @slot_of(piece) is not none { return none }
  gap = try @first_gap()
  var trial = copy self
  trial.put(piece, gap)
  if trial.read(gap / 2) is :letter(letter) { letter } else { none }
}

// The word's columns lie in order from the left half of this cell on, and every other slot is
// empty.
spec fn spells_from(board: Board, first_cell: Int, word: Word) -> Bool {
  cells = board.slots.size / 2
  end = first_cell + word.letters.size
  0 <= first_cell < end <= cells and every cell in 0..cells {
    if first_cell <= cell < end {
      board.column_in(2 * cell) == word.letters[cell - first_cell].left
        and board.column_in(2 * cell + 1) == word.letters[cell - first_cell].right
    } else {
      board.slots[2 * cell] is none and board.slots[2 * cell + 1] is none
    }
  }
}

spec fn is_all_read(board: Board) -> Bool {
  every cell in 0..board.unread_if_letter.size { not is_unread(board, cell) }
}

// The board spells a word if it holds one unbroken run of letters, none unread, and nothing else.
pub fn Board.word(self) -> Word? {
  claim if result is some(word) {
    is_all_read(self) and any cell in 0..@slots.size { spells_from(self, cell, word) }
  }

  claim every word: Word {
    every cell in 0..@slots.size {
      if is_all_read(self) and spells_from(self, cell, word) { result == word }
    }
  }

  readings = @readings()
  first = try readings.find_where(reading => reading != :empty)
  last = try readings.find_last_where(reading => reading != :empty)
  var letters = List<Letter>()
  for done, reading in readings[first..last + 1] {
    invariant letters.size == done
    invariant every cell in first..first + done { readings[cell] == :letter(letters[cell - first]) }

    :letter(letter) = reading else return none
    letters.push(letter)
  }

  prove spells_from(self, first, Word { letters })
  Word { letters }
}

spec fn uses_every_piece(board: Board) -> Bool {
  every piece in 0..board.pieces.size { board.slot_of(piece) is not none }
}

// However the pieces are moved, they never spell a word that needs a column they haven't got.
pub proof fn word_fits_in_start(board: Board, start: Word, made: Word) {
  require board.pieces == start.columns() and board.word() == made
  claim made.fits_in(start)
  claim made.is_twin_of(start) == (made != start and uses_every_piece(board))

  prove every cell in 0..board.slots.size {
    if spells_from(board, cell, made) {
      is_within(made.columns(), board.pieces)
        and (2 * made.letters.size == board.pieces.size) == uses_every_piece(board)
    }
  } by {
    uses_no_more(board, cell, made, made.columns())
    uses_all_when_as_long(board, cell, made)
  }

  twin_exactly_when_as_long(made, start)
}

// Which half of its cell a slot is, or which half of its letter a piece was.
pub fn side_of(place: Size) -> Side {
  if place % 2 == 0 { :left } else { :right }
}
