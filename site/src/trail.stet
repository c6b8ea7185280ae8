// The board, and the earlier boards of this puzzle that Undo can go back to.
import ./board { Board }

// Whole boards are kept, so that Undo never has to work out which of two like columns went where.
pub type Trail { pub readonly board: Board, earlier: List<Board> }
  // Undo can't bring back another puzzle's columns, or turn the Practice switch.
  claim every was in @earlier {
    was.pieces == @board.pieces and was.is_practice == @board.is_practice
  }

pub fn Trail.new(take board: Board) -> Trail {
  claim result.board == board and result.earlier.is_empty()

  Trail { board, earlier: [] }
}

pub fn Trail.move_to(edit self, take next: Board) {
  require next.pieces == @board.pieces and next.is_practice == @board.is_practice
  claim @board == next and @earlier == old @earlier + [old @board]

  @earlier.push(replace(edit @board, next))
}

// The switch is no step, so Undo doesn't take it back: it applies to the earlier boards too.
pub fn Trail.set_practice(edit self, is_on: Bool) {
  @board.set_practice(is_on)
  for edit was in @earlier { was.set_practice(is_on) }
}

// Goes back to the latest board that differs from this one. Returns false if there isn't one. So
// it passes over a move that changed nothing, and a name whose letter the switch has shown anyway.
pub fn Trail.undo(edit self) -> Bool {
  latest = @earlier.find_last_where(was => differ(was, @board)) else return false
  @board = @earlier[latest]
  @earlier.truncate(latest)
  true
}

// `!=` would also see whether a cell with no letter is covered, which makes no difference to play.
fn differ(one: Board, other: Board) -> Bool {
  one.slots != other.slots or one.readings() != other.readings()
}
