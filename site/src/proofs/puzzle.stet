// A lemma about the headings that answers are counted under.
part of puzzle

proof fn each_answer_has_one_heading(puzzle: Puzzle, groups: [Group]) {
  require groups.size == puzzle.start.letters.size + 2
  require groups[0] == :twins and groups[groups.size - 1] == :bonus
  require every i in 1..groups.size - 1 { groups[i] == :shorter(puzzle.start.letters.size - i) }
  claim every answer in puzzle.answers {
    groups.count(group => belongs_under(group, answer, puzzle.start)) == 1
  }

  prove every answer in puzzle.answers {
    groups.count(group => belongs_under(group, answer, puzzle.start)) == 1
  } by {
    twin_exactly_when_as_long(answer.word, puzzle.start)
    missing = puzzle.start.letters.size - answer.word.letters.size
    place = if missing > 0 and answer.is_rare { groups.size - 1 } else { missing }
    count_differs_at(groups, place, group => belongs_under(group, answer, puzzle.start), _ => false)
  }
}
