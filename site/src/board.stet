// Where the player has put each column. A piece is one of the starting word's columns, known by its
// place in that word. A slot is half of a new cell: slots 0 and 1 make cell 0, and so on.
import ./braille { Cell, Column, Letter, Side }
import ./word { Word }

// The slots hold only the pieces' numbers, so no move has a way to flip a column.
pub type Board { pub readonly pieces: List<Column>, pub readonly slots: List<Size?> }
  claim @slots.size == @pieces.size
  claim every slot in @slots {
    if slot is some(piece) { piece < @pieces.size }
  }
  // No piece is in two slots.
  claim every i, first in @slots {
    every j, second in @slots { i == j or first is none or first != second }
  }

pub fn Board.new(start: Word) -> Board {
  claim result.pieces == start.columns()
  claim result.is_empty()

  pieces = start.columns()
  Board { slots: List.filled(pieces.size, none), pieces }
}

pub fn Board.is_empty(self) -> Bool { @slots.all(slot => slot is none) }

pub fn Board.slot_of(self, piece: Size) -> Size? { @slots.find_where(slot => slot == piece) }

pub fn Board.first_gap(self) -> Size? { @slots.find_where(slot => slot is none) }

pub fn Board.column_in(self, slot: Size) -> Column? {
  // A piece has the same dots in any slot, on either side of a cell.
  claim if @slots[slot] is some(piece) { result == @pieces[piece] } else { result is none }

  @pieces[try @slots[slot]]
}

// Whatever was in the slot goes to where the piece came from, which may be off the board.
pub fn Board.put(edit self, piece: Size, slot: Size) {
  require piece < @pieces.size and slot < @slots.size
  claim @pieces == old @pieces
  claim @slots[slot] == piece

  if @slot_of(piece) is some(from) { @slots.swap(from, slot) } else { @slots[slot] = piece }
}

pub fn Board.take_out(edit self, slot: Size) {
  claim @pieces == old @pieces

  @slots[slot] = none
}

pub fn Board.swap_halves(edit self, cell: Size) {
  claim @pieces == old @pieces

  @slots.swap(2 * cell, 2 * cell + 1)
}

fn Board.empty_cell(edit self, cell: Size) {
  @take_out(2 * cell)
  @take_out(2 * cell + 1)
}

pub fn Board.erase_last_cell(edit self) {
  claim @pieces == old @pieces

  if @slots.find_last_where(slot => slot is not none) is some(last) { @empty_cell(last / 2) }
}

// Why a letter can't be written.
pub type Obstacle = board_is_full | lacks(Column)

// Fills the first unfinished cell with the letter. A column that's alone there can be used for it.
pub fn Board.write(edit self, letter: Letter) {
  claim @pieces == old @pieces
  claim if fails { identical(self, old self) }
  claim if succeeds and (old self).first_gap() is some(gap) { @read(gap / 2) == :letter(letter) }

  cell = (@first_gap() else fail Obstacle.board_is_full) / 2
  var written = self
  written.empty_cell(cell)
  written.put(written.spare_piece(letter.left), 2 * cell)
  written.put(written.spare_piece(letter.right), 2 * cell + 1)
  self = written
}

fn Board.spare_piece(self, column: Column) -> Size {
  for piece, shape in @pieces {
    if shape == column and @slot_of(piece) is none { return piece }
  }

  fail Obstacle.lacks(column)
}

pub fn Board.can_write(self, letter: Letter) -> Bool {
  var trial = copy self
  trial.write(letter) catch _ { return false }
  true
}

// What's in one of the new cells.
pub type Reading = empty | half | no_letter(Cell) | letter(Letter)

pub fn Board.read(self, cell: Size) -> Reading {
  claim every letter: Letter {
    (result == :letter(letter))
      == (@column_in(2 * cell) == letter.left and @column_in(2 * cell + 1) == letter.right)
  }

  match (@column_in(2 * cell), @column_in(2 * cell + 1)) {
    (some(left), some(right)) => {
      pair = Cell { left, right }
      if pair.letter() is some(letter) { :letter(letter) } else { :no_letter(pair) }
    }
    (none, none) => :empty
    else => :half
  }
}

pub fn Board.readings(self) -> List<Reading> {
  List.filled_by(@slots.size / 2, cell => @read(cell))
}

// The letter that a spare piece would finish, if it were put in the first gap.
pub fn Board.preview(self, piece: Size) -> Letter? {
  if @slot_of(piece) is not none { return none }
  gap = try @first_gap()
  var trial = copy self
  trial.put(piece, gap)
  if trial.read(gap / 2) is :letter(letter) { letter } else { none }
}

// The board spells a word if it holds one unbroken run of letters, and nothing else.
pub fn Board.word(self) -> Word? {
  readings = @readings()
  first = try readings.find_where(reading => reading != :empty)
  last = try readings.find_last_where(reading => reading != :empty)
  var letters = List<Letter>()
  for reading in readings[first..last + 1] {
    :letter(letter) = reading else return none
    letters.push(letter)
  }

  Word { letters }
}

// Which half of its cell a slot is, or which half of its letter a piece was.
pub fn side_of(place: Size) -> Side {
  if place % 2 == 0 { :left } else { :right }
}
