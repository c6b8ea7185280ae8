import ./dictionary
import ./helpers { spelled }
import ./puzzle { Puzzle }

test "every word on the shelf is listed, and has an everyday twin with other letters" {
  list = dictionary.load().filter(entry => not entry.is_rare).map(entry => entry.word)
  expect Level.all.map(level => level.starts().count(start => start.letters.size == Int(level) + 3))
    == [8, 8, 8, 8]
  for start in all_starts() {
    expect list.has(start)
    expect list.any(
      other => other.is_twin_of(start)
        and other.letters.any(letter => not start.letters.has(letter))
    )
  }
}

test "the next word skips those that are solved, and goes round" {
  var played = Progress()
  played.add_found(spelled("idea"), spelled("each"))
  played.add_found(spelled("calm"), spelled("cap"))
  expect next_unsolved(spelled("hand"), played) == spelled("calm")
  expect next_unsolved(spelled("voyage"), played) == spelled("bet")
  expect next_unsolved(spelled("zebra"), played) == spelled("bet")
}

test "there's no next word once all the others are solved" {
  list = dictionary.load()
  var played = Progress()
  for start in all_starts()[1..] {
    played.add_found(start, Puzzle(start, list).words_in(:twins)[0])
  }

  expect next_unsolved(spelled("hand"), played) == spelled("bet")
  expect next_unsolved(spelled("bet"), played) is none
}
