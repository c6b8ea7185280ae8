// The sentence under the board. It's also how a screen reader learns what each move did.
import ./board { Board, Obstacle, Reading, NamedCell }
import ./braille { Cell, Column, Letter }
import ./dictionary { max_letters, min_letters }
import ./progress { Hint }
import ./puzzle { Group, Puzzle, Refusal }
import ./word { Word }
import ./wording

pub type Mood = calm | sorry | pleased | triumphant

// The remark itself holds the letter that was left out, so any other remark ends the reminder.
pub data Remark { text: Text, mood: Mood = :calm, left_out: LeftOut? = none }
pub data LeftOut { letter: Letter, lacked: Column }

// `is_new` says that any word on the board hadn't been found before.
pub fn on_board(board: Board, puzzle: Puzzle, is_new: Bool) -> Remark {
  // While any cell is unread, this tells nothing but the leftmost one's number and dots.
  spec shown = board.readings()
  claim every i, reading in shown {
    if reading is :unread(cell) and every earlier in 0..i { shown[earlier] is not :unread(_) } {
      result == question(i, cell)
    }
  }

  if board.word() is some(word) { return on_word(word, puzzle, is_new) }
  readings = board.readings()
  for i, reading in readings {
    if reading is :unread(cell) { return question(i, cell) }
  }

  for i, reading in readings {
    if reading is :no_letter(cell) {
      return Remark {
        text: "Cell {i + 1} has {wording.cell_dots(cell)}, which isn’t a letter.",
        mood: :sorry,
      }
    }
  }

  if readings.find(Reading.half) is some(i) {
    Remark { text: "Cell {i + 1} has half a letter. Choose its other half." }
  } else if board.is_empty() {
    or_type: Str = if board.is_practice { "" } else { ", or just type" }
    Remark {
      text: "{puzzle.start.capitals()} is cut into {board.pieces.size} columns. Choose two to make a letter{or_type}.",
    }
  } else {
    Remark { text: "There’s a gap between your letters." }
  }
}

fn question(place: Size, cell: Cell) -> Remark {
  claim result.mood == :calm

  Remark { text: "Cell {place + 1} has {wording.cell_dots(cell)}. Which letter is it?" }
}

fn on_word(word: Word, puzzle: Puzzle, is_new: Bool) -> Remark {
  name = word.capitals()
  group = puzzle.judge(word) else return Remark { text: why_not_counted(word, puzzle) }
  match group {
    :twins => Remark {
      text: "{name} uses every column of {puzzle.start.capitals()}. It’s a twin!",
      mood: :triumphant,
    }
    _ if not is_new => Remark { text: "You’ve already found {name}." }
    :bonus => Remark { text: "{name} is a rare one. That’s a bonus!", mood: :pleased }
    :shorter(_) => Remark {
      text: "Found {name}! Build on it, or clear the board for another.",
      mood: :pleased,
    }
  }
}

fn why_not_counted(word: Word, puzzle: Puzzle) -> Text {
  spelling = word.letters.map(letter => letter.capital()).join("-")
  if word == puzzle.start {
    "That’s the word you started with. Pair its columns another way."
  } else if word.letters.size < min_letters {
    "{spelling} so far. A word needs at least {min_letters} letters."
  } else {
    "{spelling} isn’t in the word list."
  }
}

pub fn on_obstacle(letter: Letter, obstacle: Obstacle) -> Remark {
  :lacks(lacked) = obstacle else return Remark {
    text: "Every column is in use. Erase a letter or clear the board.",
    mood: :sorry,
  }

  left_out = LeftOut { letter, lacked }
  spare: Str = if letter.left == letter.right { "there aren’t two" } else { "there’s none" }
  Remark {
    text: "{letter.capital()} needs {left_out.need()}, and {spare} to spare.",
    mood: :sorry,
    left_out,
  }
}

pub fn Remark.add_reminder(edit self, left_out: LeftOut) {
  @text += " {left_out.letter.capital()} was left out for lack of {left_out.need()}."
  @left_out = left_out
}

fn LeftOut.need(self) -> Text {
  match @lacked {
    :blank => "a blank column"
    _ if @letter.left == @letter.right => "two columns with just the {@lacked.label}"
    :full => "a column with all three dots"
    else => "a column with just the {@lacked.label}"
  }
}

pub fn on_hint(hint: Hint, group: Group) -> Remark {
  verb = if hint.shown == hint.word.letters.size { "is" } else { "begins with" }
  Remark { text: "Hint: {wording.one_of(group)} {verb} {wording.hinted_cells(hint)}." }
}

// A word on the board keeps its glow, but this is no complaint.
fn aside(text: Str, mood: Mood) -> Remark {
  Remark { text, mood: if mood == :sorry { :calm } else { mood } }
}

pub fn on_all_found(group: Group, mood: Mood) -> Remark {
  aside("You’ve found every {wording.noun(group)}.", mood)
}

pub fn on_nothing_to_name(mood: Mood) -> Remark {
  aside("Pair two columns first, and then name their letter.", mood)
}

// A right name adds no glow, since that would look like a find. A wrong guess's dots could give
// away a cell that's still unread, and so could leaving them out for that cell's letter alone.
pub fn Remark.begin_with_verdict(edit self, named: NamedCell, guess: Letter, board: Board) {
  (number, letter) = (named.cell + 1, named.letter)
  if guess == letter {
    @text = "Right, cell {number} is {letter.capital()}. {@text}"
  } else {
    truth = "Cell {number} is {letter.capital()}, {wording.letter_dots(letter)}."
    @text = if board.readings().any(reading => reading is :unread(_)) {
      "{truth} {@text}"
    } else {
      "{truth} {guess.capital()} is {wording.letter_dots(guess)}. {@text}"
    }

    if @mood == :calm { @mood = :sorry }
  }
}

pub fn Remark.begin_with_undone(edit self) { @text = "Undone. {@text}" }

pub fn on_nothing_to_undo() -> Remark { Remark { text: "There’s nothing to undo." } }

pub fn on_refusal(refusal: Refusal) -> Text {
  match refusal {
    :not_listed =>
      "That isn’t in the word list, which has words of {min_letters} to {max_letters} letters."
    :has_no_twin => "That word has no twin. No other listed word uses exactly its columns."
  }
}
