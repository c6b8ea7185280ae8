// How columns, cells and groups of answers are put into words.
import ./braille { Cell, Column, Letter, Side }
import ./marks { Marks }
import ./progress { Hint }
import ./puzzle { Group }

// Dot numbers the way that braille teachers write them, as in "dots 1-2-5".
fn dots(numbers: [Int]) -> Text {
  match numbers {
    [] => "no dots"
    [only] => "dot {only}"
    else => "dots " + numbers.map(number => "{number}").join("-")
  }
}

pub fn cell_dots(cell: Cell) -> Text { dots(cell.dots()) }

pub fn letter_dots(letter: Letter) -> Text { cell_dots(letter.cell()) }

// A column by the positions of its dots, and then by their numbers on this side of a cell.
pub fn column(half: Column, side: Side) -> Text {
  if half == :blank { "blank, no dots" } else { "{half.label} ({dots(half.dots(side))})" }
}

pub fn heading(group: Group) -> Text {
  match group {
    :twins => "Twins"
    :shorter(letters) => "{letters} letters"
    :bonus => "Bonus words"
  }
}

// A hint is given in braille, so reading it is practice too.
pub fn hinted_cells(hint: Hint) -> Text {
  hint.word.letters[..hint.shown].map(letter => letter_dots(letter)).join(", then ")
}

pub fn noun(group: Group) -> Text {
  match group {
    :twins => "twin"
    :shorter(letters) => "{letters}-letter word"
    :bonus => "bonus word"
  }
}

pub fn one_of(group: Group) -> Text { "a {noun(group)}" }

pub fn marks_of(letter: Letter, earned: Marks) -> Text {
  count = earned.count(letter)
  if count == 0 { return "no marks" }
  count.with_noun("mark", "marks") + if earned.knows(letter) { ", known" } else { "" }
}
