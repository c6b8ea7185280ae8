// A word, and the columns that it's made of.
import ./braille { Column, Letter }

part proofs/word

pub data Word { letters: List<Letter> }

spec fn is_spelling_of(letters: [Letter], text: [u8]) -> Bool {
  text.size == letters.size and every i, letter in letters { text[i] == 'a' + Int(letter) }
}

// Returns none if the text has anything but the letters A to Z, in either case.
pub fn Word.read(text: Str) -> Word? {
  claim (result is not none) == every byte in text.bytes { byte is 'a'..='z' | 'A'..='Z' }
  claim if result is some(word) { is_spelling_of(word.letters, text.lower_ascii()) }

  var letters = List<Letter>()
  for byte in text.lower_ascii().bytes { letters.push(try Letter.all.get(Int(byte) - 'a')) }
  Word { letters }
}

pub fn Word.text(self) -> Text {
  claim is_spelling_of(@letters, result)

  @letters.map(letter => letter.name).join("")
}

// Words are saved as text, so the text has to give the same word again.
pub proof fn reads_back(word: Word) { claim Word.read(word.text()) == word }

pub fn Word.capitals(self) -> Text { @text().upper_ascii() }

// The left and then the right column of each letter in turn, blank ones included.
pub fn Word.columns(self) -> List<Column> {
  claim result.size == 2 * @letters.size
  claim every i, letter in @letters {
    result[2 * i] == letter.left and result[2 * i + 1] == letter.right
  }

  List.filled_by(2 * @letters.size, i => if i % 2 == 0 {
    @letters[i / 2].left
  } else {
    @letters[i / 2].right
  })
}

pub fn Word.count(self, column: Column) -> Int {
  claim result == @letters.count(it => it.left == column) + @letters.count(it => it.right == column)

  proof count_by_halves(@letters, @columns(), column)
  @columns().count(it => it == column)
}

// Whether this word can be spelled from the other's columns, using each at most once.
pub fn Word.fits_in(self, other: Word) -> Bool {
  claim result == every column: Column { @count(column) <= other.count(column) }

  Column.all.all(column => @count(column) <= other.count(column))
}

// Twins are different words that are made of exactly the same columns.
pub fn Word.is_twin_of(self, other: Word) -> Bool {
  claim result == (self != other and every column: Column { @count(column) == other.count(column) })

  self != other and @fits_in(other) and other.fits_in(self)
}

// A word that fits is no longer, and if it's another word of the same length, it's a twin.
pub proof fn twin_exactly_when_as_long(word: Word, start: Word) {
  claim if word.fits_in(start) {
    word.letters.size <= start.letters.size
      and word.is_twin_of(start) == (word != start and word.letters.size == start.letters.size)
  }

  counts_add_up(word.columns())
  counts_add_up(start.columns())
}
