// What the player has found, in the form that's saved in the browser.
import json { Json }
import ./word { Word, reads_back }

// Words are saved as text, so that they keep their meaning if the word list changes.
pub data Record { found: List<Text> = [], letters_hinted: Map<Text, Size> = Map() }
Record is Json

// The records are keyed by their starting words. They're private, so only the methods here edit
// them.
pub type Progress { records: Map<Text, Record> = Map(), pub readonly last_played: Text = "" }
  claim every method {
    loses_no_find(old self, self) and loses_no_hint(old self, self)
  }
  claim every method {
    every puzzle: Word { not (old self).has_solved(puzzle) or @has_solved(puzzle) }
  }

pub Progress is Json

spec fn loses_no_find(was: Progress, now: Progress) -> Bool {
  every start, earlier in was.records {
    now.records.get(start) is some(later) and every text in earlier.found { later.found.has(text) }
  }
}

// A hint can't show more letters than its word has, whatever number was saved.
spec fn loses_no_hint(was: Progress, now: Progress) -> Bool {
  every start, earlier in was.records {
    now.records.get(start) is some(later) and every text, asked in earlier.letters_hinted {
      later.letters_hinted.get(text) is some(shown) and shown >= min(asked, text.size)
    }
  }
}

pub fn Progress.new() -> Progress {
  claim every start: Word {
    result.record_for(start).found.is_empty() and result.record_for(start).letters_hinted.is_empty()
  }

  Progress {}
}

pub fn Progress.record_for(self, start: Word) -> Record {
  @records.get(start.text()) else Record {}
}

// What the game has to save about a puzzle.
pub type News = played | found(Word) | hinted(among: List<Word>)

pub fn Progress.note(edit self, start: Word, news: News) {
  match news {
    :played => @set_last_played(start)
    :found(word) => @add_found(start, word)
    :hinted(words) => @extend_hint(start, words)
  }
}

fn Progress.set_last_played(edit self, start: Word) { @last_played = start.text() }

pub fn Progress.has_solved(self, start: Word) -> Bool {
  claim result == any text in @record_for(start).found {
    Word.read(text) is some(word) and word.is_twin_of(start)
  }

  @record_for(start).found.any(text => Word.read(text) is some(found) and found.is_twin_of(start))
}

pub fn Progress.add_found(edit self, start: Word, word: Word) {
  spec was = (old self).record_for(start)
  claim every other: Word {
    @record_for(start).has_found(other) == (other == word or was.has_found(other))
  }

  claim @record_for(start).found.size == was.found.size + Int(not was.has_found(word))
  claim identical(@record_for(start).letters_hinted, was.letters_hinted)

  // Only a twin solves a puzzle, and nothing that's found later unsolves it.
  claim @has_solved(start) == ((old self).has_solved(start) or word.is_twin_of(start))
  claim every other: Word {
    other == start or @record_for(other) == (old self).record_for(other)
  }

  proof reads_back(word)
  @records.get_or_insert(start.text(), Record {}).add(word)
}

pub fn Record.has_found(self, word: Word) -> Bool { @found.has(word.text()) }

fn Record.add(edit self, word: Word) {
  claim every other: Word {
    @has_found(other) == (other == word or (old self).has_found(other))
  }

  claim @found == if (old self).has_found(word) { old @found } else { old @found + [word.text()] }
  claim identical(@letters_hinted, old @letters_hinted)

  if not @has_found(word) { @found.push(word.text()) }
}

// The beginning of a word that's still hiding.
pub data Hint { word: Word, shown: Size } where shown <= word.letters.size

// Hints stay with the first of these words that hasn't been found. At first they show no letters.
pub fn Record.hint_among(self, words: [Word]) -> Hint? {
  claim (result is none) == every word in words { @has_found(word) }
  claim if result is some(hint) { words.has(hint.word) and not @has_found(hint.word) }
  claim result?.word == words.first_where(word => not @has_found(word))

  // A hint gives away just the letters that have been asked for.
  claim if result is some(hint) {
    if @letters_hinted.get(hint.word.text()) is some(asked) {
      hint.shown == min(asked, hint.word.letters.size)
    } else {
      hint.shown == 0
    }
  }

  hidden = try words.first_where(word => not @has_found(word))
  Hint { word: hidden, shown: min(@letters_hinted.get(hidden.text()) else 0, hidden.letters.size) }
}

pub fn Progress.extend_hint(edit self, start: Word, words: [Word]) {
  spec was = (old self).record_for(start)
  claim @record_for(start).found == was.found
  claim if was.hint_among(words) is some(earlier) {
    @record_for(start).hint_among(words) is some(later)
      and later.word == earlier.word
      and later.shown == min(earlier.shown + 1, earlier.word.letters.size)
  } else {
    identical(self, old self)
  }

  // Every other hint stays as it was, in this puzzle and the rest.
  claim every other: Word {
    other == was.hint_among(words)?.word
      or @record_for(start).letters_hinted.get(other.text()) == was.letters_hinted.get(other.text())
  }

  claim every other: Word {
    other == start or @record_for(other) == (old self).record_for(other)
  }

  hint = @record_for(start).hint_among(words) else return
  edit record = @records.get_or_insert(start.text(), Record {})
  record.letters_hinted[hint.word.text()] = min(hint.shown + 1, hint.word.letters.size)
}
