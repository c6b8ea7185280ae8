// A starting word, and the words that hide in its columns.
import ./dictionary { Entry }
import ./word { Word }

// Only `Puzzle.new` can make one of these, so no way of choosing a word gets round its claims.
pub type Puzzle { pub readonly start: Word, pub readonly answers: List<Entry> }
  claim any answer in @answers { answer.word.is_twin_of(@start) }
  claim every answer in @answers { answer.word != @start and answer.word.fits_in(@start) }

pub type Refusal = not_listed | has_no_twin

pub fn Puzzle.new(start: Word, list: [Entry]) -> Puzzle {
  spec is_listed = any entry in list { entry.word == start }
  spec has_twin = any entry in list { entry.word.is_twin_of(start) }
  claim succeeds == (is_listed and has_twin)
  claim if succeeds {
    result.start == start
      and result.answers == list.filter(entry => entry.word != start and entry.word.fits_in(start))
  }

  if not list.any(entry => entry.word == start) { fail Refusal.not_listed }
  answers = list.filter(entry => entry.word != start and entry.word.fits_in(start))
  if not answers.any(answer => answer.word.is_twin_of(start)) { fail Refusal.has_no_twin }
  Puzzle { start, answers }
}

// The headings that the answers are counted under. A rare word is a bonus, unless it's a twin.
pub type Group = twins | shorter(letters: Int) | bonus

fn Puzzle.group_of(self, answer: Entry) -> Group {
  if answer.word.is_twin_of(@start) { return :twins }
  if answer.is_rare { :bonus } else { :shorter(answer.word.letters.size) }
}

// The groups that have any answers, from the hardest down, and then the bonus words.
pub fn Puzzle.groups(self) -> List<Group> {
  var groups: List<Group> = [:twins]
  for letters in reverse 1..@start.letters.size { groups.push(:shorter(letters)) }
  groups.push(:bonus)
  groups.filter(group => not @words_in(group).is_empty())
}

pub fn Puzzle.words_in(self, group: Group) -> List<Word> {
  @answers.filter(answer => @group_of(answer) == group).map(answer => answer.word)
}

// Returns none if the word isn't an answer.
pub fn Puzzle.judge(self, word: Word) -> Group? {
  claim (result is none) == every answer in @answers { answer.word != word }
  claim if result is some(group) { (group == :twins) == word.is_twin_of(@start) }

  @group_of(try @answers.first_where(answer => answer.word == word))
}
