// The game that's being played. Views read it, and change it only by the functions here.
import ./board { Board }
import ./dictionary
import ./puzzle { Puzzle }
import ./word { Word }

live word_list = dictionary.load()

pub var puzzle = first_puzzle()
pub var board = Board(@puzzle.start)

fn first_puzzle() -> Puzzle {
  Puzzle(Word { letters: [:h, :a, :n, :d] }, @word_list) catch _ { panic("HAND has a twin") }
}

// Moves a piece down to the first gap, or back up if it's already been used.
pub fn toggle(piece: Size) {
  if @board.slot_of(piece) is some(slot) {
    @board.take_out(slot)
  } else if @board.first_gap() is some(gap) {
    @board.put(piece, gap)
  }
}

pub fn clear() { @board = Board(@puzzle.start) }
