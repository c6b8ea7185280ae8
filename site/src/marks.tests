import ./helpers { spelled }

fn name_b(edit marks: Marks, starts: Str, guess: Letter = :b) {
  for start in starts.words() {
    marks.note(Naming { start: spelled(start), letter: :b, guess })
  }
}

test "a letter earns one mark a puzzle, up to three, and none where it's printed above" {
  var marks = Marks()
  name_b(edit marks, "hand hand bet sad")
  expect marks.count(:b) == 2 and marks.letters_known() == 0
  name_b(edit marks, "idea ego")
  expect marks.count(:b) == 3 and marks.letters_known() == 1
}

test "a missed letter earns nothing in that puzzle, until it's missed in another" {
  var marks = Marks()
  name_b(edit marks, "hand sad")
  name_b(edit marks, "hand", guess: :l)
  name_b(edit marks, "hand sad idea hand")
  expect marks.count(:b) == 2
  name_b(edit marks, "bet", guess: :l)
  expect marks.count(:b) == 0
  name_b(edit marks, "hand")
  expect marks.count(:b) == 1
}

// README.md's rule for marks, worked out from the whole history each time.
fn marks_by_history(history: [Naming], letter: Letter) -> Int {
  tries = history.filter(naming => naming.letter == letter)
  miss = tries.find_last_where(naming => naming.guess != letter)
  var puzzles = Set.of(tries[miss else 0..].map(naming => naming.start.text()))
  if miss is some(at) { _ = puzzles.swap_remove(tries[at].start.text()) }
  var earned = 0
  for puzzle in puzzles {
    if not puzzle.contains(letter.name) { earned += 1 }
  }

  min(earned, 3)
}

type Start = hand | sad | idea | bet | cow
type Try = b_rightly | e_rightly | b_for_e | e_for_b

test "marks agree with the history, after being saved and read back" (tries: List<(Start, Try)>) {
  var marks = Marks(), history = List<Naming>()
  for (start, attempt) in tries {
    letter: Letter = if attempt is :b_rightly | :e_for_b { :b } else { :e }
    guess: Letter = if attempt is :b_rightly | :b_for_e { :b } else { :e }
    naming = Naming { start: spelled(start.name), letter, guess }
    history.push(naming)
    marks.note(naming)
    marks = json.decode<Marks>(json.encode(marks))
    for each_letter in [Letter.b, :e, :l] {
      expect marks.count(each_letter) == marks_by_history(history, each_letter)
    }
  }
}
