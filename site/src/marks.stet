// The marks that each letter has earned in practice, in the form that's saved in the browser.
import json { Json }
import ./braille { Letter }
import ./word { Word }

pub const marks_to_know = 3

// Puzzles are saved as the text of their starting words.
type Standing { marked_in: List<Text> = [], last_missed_in: Text? = none }
  // A letter holds three marks at most, each from a different puzzle.
  claim @marked_in.size <= marks_to_know
  // allow(slow-guard): The claim above is tested first, so there are three at most.
  claim every later in 0..@marked_in.size {
    every earlier in 0..later { @marked_in[earlier] != @marked_in[later] }
  }

pub Standing is Json

// The standings are keyed by their letters. They're private, so only `note` edits them.
pub type Marks { letters: Map<Text, Standing> = Map() }
pub Marks is Json

pub fn Marks.new() -> Marks {
  claim every letter: Letter { result.standing(letter) == Standing {} }
  claim were_earned(result, [])

  Marks {}
}

fn Marks.standing(self, letter: Letter) -> Standing { @letters.get(letter.name) else Standing {} }

pub fn Marks.count(self, letter: Letter) -> Size { @standing(letter).marked_in.size }

pub fn Marks.knows(self, letter: Letter) -> Bool {
  claim result == (@count(letter) == 3)

  @count(letter) >= marks_to_know
}

pub fn Marks.letters_known(self) -> Int {
  claim result == Letter.all.count(letter => @standing(letter).marked_in.size == 3)

  Letter.all.count(letter => @knows(letter))
}

// One try at a cell whose true letter is `letter`, in the puzzle that begins with `start`.
pub data Naming { start: Word, letter: Letter, guess: Letter }

spec fn can_earn(was: Standing, naming: Naming) -> Bool {
  was.marked_in.size < 3
    and was.last_missed_in != naming.start.text()
    and (every marked in was.marked_in { marked != naming.start.text() })
    and (every printed in naming.start.letters { printed != naming.letter })
}

pub fn Marks.note(edit self, naming: Naming) {
  spec was = (old self).standing(naming.letter)
  claim @standing(naming.letter)
    == if naming.guess != naming.letter {
      Standing { marked_in: [], last_missed_in: naming.start.text() }
    } else if can_earn(was, naming) {
      Standing { ..was, marked_in: was.marked_in + [naming.start.text()] }
    } else {
      was
    }

  // Every other letter keeps its marks, even the one that was guessed.
  claim every other: Letter {
    other == naming.letter or @standing(other) == (old self).standing(other)
  }

  claim every history: List<Naming> {
    if were_earned(old self, history) { were_earned(self, history + [naming]) }
  }

  puzzle = naming.start.text()
  var standing = @standing(naming.letter)
  if naming.guess != naming.letter {
    standing = Standing { last_missed_in: puzzle }
  } else if not naming.start.letters.has(naming.letter) and standing.has_room_for(puzzle) {
    standing.marked_in.push(puzzle)
  }

  @letters[naming.letter.name] = standing
}

fn Standing.has_room_for(self, puzzle: Str) -> Bool {
  @marked_in.size < marks_to_know and not @marked_in.has(puzzle) and @last_missed_in != puzzle
}

spec fn is_right_since_last_miss(history: [Naming], at: Int, letter: Letter) -> Bool {
  history[at].letter == letter and every later in at..history.size {
    history[later].letter != letter or history[later].guess == letter
  }
}

// Each mark stands for a right name in the history, oldest first, with no miss of its letter since.
// That's so for a new player, and each try keeps it so.
spec fn were_earned(earned: Marks, history: [Naming]) -> Bool {
  every letter: Letter {
    every puzzle in earned.standing(letter).marked_in {
      any at in 0..history.size {
        history[at].start.text() == puzzle and is_right_since_last_miss(history, at, letter)
      }
    }
  }
}

// A letter is known only if it's been named rightly in three different puzzles since its last miss.
pub proof fn known_only_if_earned(earned: Marks, history: [Naming], letter: Letter) {
  require were_earned(earned, history) and earned.knows(letter)
  claim any i in 0..history.size {
    any j in 0..history.size {
      any k in 0..history.size {
        is_right_since_last_miss(history, i, letter)
          and is_right_since_last_miss(history, j, letter)
          and is_right_since_last_miss(history, k, letter)
          and history[i].start != history[j].start
          and history[j].start != history[k].start
          and history[i].start != history[k].start
      }
    }
  }
}
