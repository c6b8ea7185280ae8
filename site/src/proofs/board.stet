// Lemmas that count the pieces in a word on the board.
part of board

// The pieces that spell the word, in order.
spec fn pieces_used(board: Board, first_cell: Int, word: Word) -> [Int] {
  require spells_from(board, first_cell, word)
  claim result.size == 2 * word.letters.size
  claim every i, piece in result {
    board.slots[2 * first_cell + i] is some(held) and held == piece
  }

  board.slots[2 * first_cell..2 * (first_cell + word.letters.size)].map(slot => Int(slot else 0))
}

spec fn is_within(picked: [Column], supply: [Column]) -> Bool {
  every column: Column {
    picked.count(it => it == column) <= supply.count(it => it == column)
  }
}

proof fn uses_no_more(board: Board, first_cell: Int, word: Word, columns: [Column]) {
  require spells_from(board, first_cell, word) and columns == word.columns()
  claim is_within(columns, board.pieces)

  used = pieces_used(board, first_cell, word)

  prove every column: Column {
    columns.count(it => it == column) <= board.pieces.count(it => it == column)
  } by {
    picks_no_more(columns, board.pieces, used, column)
  }
}

// Picking from different places can't give more of a column than there is.
proof fn picks_no_more(picked: [Column], supply: [Column], places: [Int], column: Column) {
  require places.size == picked.size and places.all_distinct(place => place)
  require every i, place in places { 0 <= place < supply.size and supply[place] == picked[i] }
  claim picked.count(it => it == column) <= supply.count(it => it == column)
  decreases picked.size

  // The last pick is crossed off, by putting some other column in its place.
  place = places.last() else return
  other: Column = if column == :blank { :full } else { :blank }
  rest = picked.size - 1
  picks_no_more(picked[..rest], supply.with_item_at(place, other), places[..rest], column)
}

proof fn uses_all_when_as_long(board: Board, first_cell: Int, word: Word) {
  require spells_from(board, first_cell, word)
  claim (2 * word.letters.size == board.pieces.size) == uses_every_piece(board)

  used = pieces_used(board, first_cell, word)
  pigeonhole_in_range(used, piece => piece, 0, board.pieces.size)
  if uses_every_piece(board) {
    pigeonhole(range_list(0, board.pieces.size), piece => piece, used)
  }
}
