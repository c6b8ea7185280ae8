// A starting word, and the words that hide in its columns.
import ./dictionary { Entry }
import ./word { Word, twin_exactly_when_as_long }

part proofs/puzzle

// Only `Puzzle.new` can make one of these, so no way of choosing a word gets round its claims.
pub type Puzzle { pub readonly start: Word, pub readonly answers: List<Entry> }
  claim any answer in @answers { answer.word.is_twin_of(@start) }
  claim every answer in @answers { answer.word != @start and answer.word.fits_in(@start) }

pub type Refusal = not_listed | has_no_twin

pub fn Puzzle.new(start: Word, list: [Entry]) -> Puzzle {
  spec is_listed = any entry in list { entry.word == start }
  spec has_twin = any entry in list { entry.word.is_twin_of(start) }
  claim succeeds == (is_listed and has_twin)
  claim (fails :not_listed) == not is_listed
  claim if succeeds {
    result.start == start
      and result.answers == list.filter(entry => entry.word != start and entry.word.fits_in(start))
  }

  if not list.any(entry => entry.word == start) { fail Refusal.not_listed }
  answers = list.filter(entry => entry.word != start and entry.word.fits_in(start))
  if not answers.any(answer => answer.word.is_twin_of(start)) { fail Refusal.has_no_twin }
  Puzzle { start, answers }
}

// The headings that the answers are counted under. A rare word is a bonus, unless it's a twin.
pub type Group = twins | shorter(letters: Int) | bonus

// What each heading promises of the words under it.
spec fn belongs_under(group: Group, answer: Entry, start: Word) -> Bool {
  size = answer.word.letters.size
  match group {
    :twins => size == start.letters.size
    :shorter(letters) => size < start.letters.size and size == letters and not answer.is_rare
    :bonus => size < start.letters.size and answer.is_rare
  }
}

fn Puzzle.group_of(self, answer: Entry) -> Group {
  claim if answer.word != @start and answer.word.fits_in(@start) {
    every group: Group { (result == group) == belongs_under(group, answer, @start) }
  }

  proof twin_exactly_when_as_long(answer.word, @start)
  if answer.word.is_twin_of(@start) { return :twins }
  if answer.is_rare { :bonus } else { :shorter(answer.word.letters.size) }
}

// The groups that have any answers, from the hardest down, and then the bonus words.
pub fn Puzzle.groups(self) -> List<Group> {
  claim every answer in @answers {
    result.count(group => belongs_under(group, answer, @start)) == 1
  }

  claim every group in result { not @words_in(group).is_empty() }

  var groups: List<Group> = [:twins]
  for letters in reverse 0..@start.letters.size {
    invariant groups.size == @start.letters.size - letters + 1 and groups[0] == :twins
    invariant every i in 1..groups.size { groups[i] == :shorter(@start.letters.size - i) }

    groups.push(:shorter(letters))
  }

  groups.push(:bonus)
  proof each_answer_has_one_heading(self, groups)
  groups.filter(group => not @words_in(group).is_empty())
}

pub fn Puzzle.words_in(self, group: Group) -> List<Word> {
  claim result
    == @answers.filter(answer => belongs_under(group, answer, @start)).map(answer => answer.word)
  claim every word in result { word.is_twin_of(@start) == (group == :twins) }

  @answers.filter(answer => @group_of(answer) == group).map(answer => answer.word)
}

// Returns none if the word isn't an answer.
pub fn Puzzle.judge(self, word: Word) -> Group? {
  claim (result is none) == every answer in @answers { answer.word != word }
  claim if result is some(group) { (group == :twins) == word.is_twin_of(@start) }
  claim if result is some(group) {
    any answer in @answers { answer.word == word and belongs_under(group, answer, @start) }
  }

  @group_of(try @answers.first_where(answer => answer.word == word))
}
