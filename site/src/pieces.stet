// The picture of the pieces and their threads. It lies over the buttons, which stay where they are,
// so a piece can glide from one row to the other without taking the focus with it.
import ./board { Board, side_of }
import ./braille { Column }

// A piece that's being dragged, and how many pixels the pointer is from the picture's top left.
pub data Held { piece: Size, x: F64, y: F64 }

pub view Pieces(board: Board, held: Held? = none) {
  // A piece that has moved leaves a trace, so the starting word can still be read.
  for piece, column in board.pieces key piece {
    if board.slot_of(piece) is none { continue }
    <Piece piece={piece} column={column} place={piece} state={:trace}/>
  }
  for piece, column in board.pieces key piece {
    slot = board.slot_of(piece)
    state: State = if slot is none { :waiting } else { :placed }
    <Piece
      piece={piece}
      column={column}
      place={slot else piece}
      state={state}
      held={if held?.piece == piece { held } else { none }}
    />
  }
}

type State = waiting | placed | trace

view Piece(piece: Size, column: Column, place: Size, state: State, held: Held? = none) {
  live side = side_of(place)

  <svg
    class="piece tint-{piece / 2} {@side.name} {state.name}"
    class.held={held is not none}
    style.--x="{held?.x else 0.0}px"
    style.--y="{held?.y else 0.0}px"
    style.--cell={place / 2}
    viewBox="0 0 40 100"
    aria-hidden="true"
  >
    for row, is_raised in column.rows() key row {
      y = 20 + 30 * row
      if is_raised {
        <circle class="raised" cx="20" cy={y} r="12"/>
        <text x="20" y={y}>"{@side.first_dot + row}"</text>
      } else {
        <circle class="flat" cx="20" cy={y} r="3"/>
      }
    }
  </svg>
}

// A thread runs from where each piece was cut to where it is now. A cell is 100 units wide.
pub view Threads(board: Board) {
  <svg
    class="threads"
    viewBox="0 0 {50 * board.pieces.size} 100"
    preserveAspectRatio="none"
    aria-hidden="true"
  >
    for piece in 0..board.pieces.size {
      slot = board.slot_of(piece) else continue
      (from, to) = (middle_of(piece), middle_of(slot))
      <path class="tint-{piece / 2}" d="M {from} 0 C {from} 60 {to} 40 {to} 100"/>
    }
  </svg>
}

// This follows --piece-width and --cut in style.css.
fn middle_of(place: Size) -> Int {
  100 * (place / 2) + if side_of(place) == :left { 30 } else { 70 }
}
