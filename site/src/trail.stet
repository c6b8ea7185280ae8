// The board, and the earlier boards of this puzzle that Undo can go back to.
import ./board { Board }

// Whole boards are kept, so that Undo never has to work out which of two like columns went where.
pub type Trail { pub readonly board: Board, earlier: List<Board> }
  // Undo can't bring back another puzzle's columns, or turn the Practice switch.
  claim every was in @earlier {
    was.pieces == @board.pieces and was.is_practice == @board.is_practice
  }

pub fn Trail.new(take board: Board) -> Trail {
  claim result.board == board and result.earlier.is_empty()

  Trail { board, earlier: [] }
}

pub fn Trail.move_to(edit self, take next: Board) {
  require next.pieces == @board.pieces and next.is_practice == @board.is_practice
  claim @board == next and @earlier == old @earlier + [old @board]

  @earlier.push(replace(edit @board, next))
}

spec fn is_unread(board: Board, cell: Size) -> Bool { board.read(cell) is :unread(_) }

// No column has moved. Turning practice on hides no letter, and turning it off shows them all.
spec fn is_switched(was: Board, now: Board, is_on: Bool) -> Bool {
  now.is_practice == is_on
    and now.pieces == was.pieces
    and now.slots == was.slots
    and every cell in 0..was.slots.size / 2 {
      is_unread(now, cell) == (is_on and is_unread(was, cell))
    }
}

// The switch is no step, so Undo doesn't take it back: it applies to the earlier boards too.
pub fn Trail.set_practice(edit self, is_on: Bool) {
  claim is_switched(old @board, @board, is_on) and @earlier.size == (old @earlier).size
  claim every i, was in old @earlier { is_switched(was, @earlier[i], is_on) }

  @board.set_practice(is_on)
  for edit was in @earlier { was.set_practice(is_on) }
}

// Some column is in another place, or a letter is unread on just one of the two.
spec fn is_a_step(from: Board, to: Board) -> Bool {
  from.slots != to.slots
    or any cell in 0..from.slots.size / 2 { is_unread(from, cell) != is_unread(to, cell) }
}

// Goes back to the latest board that differs from this one. Returns false if there isn't one. So
// it passes over a move that changed nothing, and a name whose letter the switch has shown anyway.
pub fn Trail.undo(edit self) -> Bool {
  claim result == any was in old @earlier { is_a_step(was, old @board) }
  claim if not result { identical(self, old self) }
  claim if result {
    kept = @earlier.size
    (old @earlier)[..kept] == @earlier
      and (old @earlier)[kept] == @board
      and every i in kept..(old @earlier).size {
        is_a_step((old @earlier)[i], old @board) == (i == kept)
      }
  }

  latest = @earlier.find_last_where(was => differ(was, @board)) else return false
  @board = @earlier[latest]
  @earlier.truncate(latest)
  true
}

// `!=` would also compare `unread_if_letter` for cells with no letter, where it means nothing.
fn differ(one: Board, other: Board) -> Bool {
  one.slots != other.slots or one.readings() != other.readings()
}

// These two are only for the claims below, which can't edit a trail themselves.
fn undone(trail: Trail) -> Trail? {
  var after = trail
  if after.undo() { after } else { none }
}

fn moved_and_undone(trail: Trail, next: Board) -> Trail? {
  require next.pieces == trail.board.pieces and next.is_practice == trail.board.is_practice

  // After a step and an Undo, it's as if the step hadn't been made, so the next Undo goes on back.
  claim if is_a_step(trail.board, next) { result == trail }

  // A move that changes nothing uses up no Undo.
  claim if not is_a_step(trail.board, next) { result == undone(trail) }

  var after = trail
  after.move_to(next)
  undone(after)
}
