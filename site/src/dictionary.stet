// The built-in word list.
import ./word { Word }

pub const min_letters = 3
pub const max_letters = 6

// A rare word is accepted when it's spelled, but a player isn't expected to think of it.
pub data Entry { word: Word, is_rare: Bool = false }

const everyday_words: Str = embed "words/everyday.txt"
const rare_words: Str = embed "words/rare.txt"

pub fn load() -> List<Entry> {
  entries_in(everyday_words) + entries_in(rare_words, is_rare: true)
}

pub fn entries_in(text: Str, is_rare: Bool = false) -> List<Entry> {
  text.words().list().map(spelling => {
    Entry { word: Word.read(spelling) else panic("a listed word isn't all letters"), is_rare }
  })
}
