// Lemmas about counting a word's columns.
part of word

proof fn count_by_halves(letters: [Letter], columns: [Column], column: Column) {
  require columns.size == 2 * letters.size
  require every i, letter in letters {
    columns[2 * i] == letter.left and columns[2 * i + 1] == letter.right
  }

  claim columns.count(it => it == column)
    == letters.count(it => it.left == column) + letters.count(it => it.right == column)

  if letters.size > 0 {
    count_by_halves(letters[..letters.size - 1], columns[..columns.size - 2], column)
  }
}

proof fn counts_add_up(columns: [Column]) {
  claim Column.all.sum(column => columns.count(it => it == column)) == columns.size

  if columns.size > 0 { counts_add_up(columns[..columns.size - 1]) }
}
