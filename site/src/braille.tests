// In Unicode's braille patterns, bit 0 is dot 1, bit 1 is dot 2, and so on.
const unicode_alphabet = "⠁⠃⠉⠙⠑⠋⠛⠓⠊⠚⠅⠇⠍⠝⠕⠏⠟⠗⠎⠞⠥⠧⠺⠭⠽⠵"

test "every letter has the dots that Unicode gives it" {
  var expected = List<List<Int>>()
  for pattern in unicode_alphabet.chars {
    expected.push([1, 2, 3, 4, 5, 6].filter(dot => (Int(pattern) >> (dot - 1)) % 2 == 1))
  }

  expect Letter.all.map(letter => letter.cell().dots()) == expected
}

test "the same two columns are a different letter the other way round" {
  expect Cell { left: :top, right: :middle }.letter() == Letter.e
  expect Cell { left: :middle, right: :top }.letter() == Letter.i
}

test "a letter's dots are no letter once they're moved to the right" {
  expect Cell { left: :full, right: :blank }.letter() == Letter.l
  expect Cell { left: :blank, right: :full }.letter() is none
  expect Cell { left: :blank, right: :blank }.letter() is none
}

test "a column's label names its raised dots and no others" (column: Column) {
  expect ["top", "middle", "bottom"].map(row => column.label.contains(row)) == column.rows()
}
