import ./helpers { spelled }

fn texts(words: [Word]) -> List<Text> { words.map(word => word.text()) }

test "the answers are grouped as twins, by length, and as bonus words" {
  list =
    dictionary.entries_in("ace bad idea ache") + dictionary.entries_in("cad aide", is_rare: true)
  puzzle = Puzzle(spelled("idea"), list)
  expect texts(puzzle.words_in(:twins)) == ["ache", "aide"]
  expect texts(puzzle.words_in(:shorter(3))) == ["ace"]
  expect texts(puzzle.words_in(:bonus)) == ["cad"]
  expect puzzle.judge(spelled("ace")) == Group.shorter(3)
  expect puzzle.judge(spelled("bad")) is none
  expect puzzle.judge(spelled("idea")) is none
}

test "the headings go from the hardest down, skip the empty ones, and leave out no answer" {
  list = dictionary.entries_in("cab", is_rare: true)
    + dictionary.entries_in("a ahead bad beach")
    + [Entry { word: spelled("") }]
  expect Puzzle(spelled("beach"), list).groups()
    == [:twins, :shorter(3), :shorter(1), :shorter(0), :bonus]
}

test "a word can't start a puzzle unless it's listed and has a listed twin" {
  list = dictionary.entries_in("and hand hand hat")
  expect Puzzle(spelled("hand"), list) fails :has_no_twin
  expect Puzzle(spelled("bet"), list) fails :not_listed
  expect Puzzle(spelled(""), []) fails :not_listed
}

// This model shares nothing with the rules. It takes its columns from Unicode's braille patterns.
fn model_columns(text: Str) -> List<Int> {
  var patterns = List<Int>()
  for pattern in "⠁⠃⠉⠙⠑⠋⠛⠓⠊⠚⠅⠇⠍⠝⠕⠏⠟⠗⠎⠞⠥⠧⠺⠭⠽⠵".chars { patterns.push(Int(pattern) % 64) }
  var columns = List<Int>()
  for byte in text.bytes {
    columns.extend([patterns[byte - 'a'] % 8, patterns[byte - 'a'] / 8])
  }

  columns
}

fn model_can_spell(text: Str, start: Str) -> Bool {
  var spare = model_columns(start)
  for column in model_columns(text) {
    at = spare.find(column) else return false
    spare.remove(at)
  }

  true
}

test "the answers are those that crossing off columns finds" {
  start = each("hand", "quiz", "await", "cowboy")
  list = dictionary.load()
  expected = list
    .map(entry => entry.word.text())
    .filter(text => text != start and model_can_spell(text, start))
  expect Puzzle(spelled(start), list).answers.map(answer => answer.word.text()) == expected
}
