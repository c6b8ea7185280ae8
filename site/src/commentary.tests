import random
import test_tabs { BrowserTab, css, open_tab }
import ./helpers {
  bed, click_columns, found, is_glowing, made, open_in_practice, saved_progress_key, remark,
  type_letters,
}

with test_tabs

fn write(tab: BrowserTab, letter: Letter, is_by_chart: Bool) {
  if is_by_chart { tab.click(css("#letter-{Int(letter)}")) } else { tab.press(letter.name) }
}

test "a word's sentence ends with the latest letter that was left out, and what it lacked" {
  set_time_limit(120s)
  var rng = random.new(each(0..3))
  (tab, careful) = (open_tab("/?word=cowboy"), open_tab("/?word=cowboy", browser: "other"))
  for _ in 0..4 {
    // The careful player writes only the letters that were accepted.
    var reminder = ""
    for _ in 0..10 {
      (letter, had) = (Letter.all[rng.below(26)], made(tab))
      write(tab, letter, rng.below(2) == 0)
      if made(tab) != had {
        write(careful, letter, false)
        expect remark(tab) == remark(careful) + reminder
      } else if remark(tab).cut_text(" needs ").1 is some(reason) {
        reminder = " {letter.capital()} was left out for lack of {reason.cut_text(", and").0}."
      }
    }

    for player in [tab, careful] { player.press("escape") }
  }
}

type Interruption =
  | erase
  | clear
  | undo
  | move_column
  | swap_halves
  | hint
  | new_puzzle
  | same_puzzle

test "anything else that sets the sentence ends the reminder" {
  (tab, interruption) = (open_tab("/?word=cowboy"), each(Interruption.all))
  type_letters(tab, "bzo")
  expect remark(tab).contains("Z was left out")
  match interruption {
    :erase => tab.click("Erase")
    :clear => tab.click("Clear")
    :undo => tab.click("Undo")
    :move_column => tab.click(css("#slot-3"))
    :swap_halves => tab.click("Swap the halves of cell 2")
    :hint => tab.click("Hint for a twin")
    :new_puzzle | :same_puzzle => {
      tab.click("Choose a word")
      tab.click(if interruption == :new_puzzle { "HAND" } else { css("[aria-current=true]") })
    }
  }

  expect not remark(tab).contains("left out")
  type_letters(tab, "e")
  expect made(tab).ends_with("E") and not remark(tab).contains("left out")
}

test "a long reminder doesn't push the chart from under a finger" {
  set_time_limit(120s)
  for width in [340, 420, 500, 640, 900, 1280] {
    tab = open_tab("/", browser: "{width} wide")
    tab.resize(width, 800)
    height = tab.bounding_box(css("#board")).height
    type_letters(tab, "bted")
    expect remark(tab).ends_with("for lack of a column with just the middle and bottom dots.")
    expect tab.bounding_box(css("#board")).height == height
  }
}

test "the hint key always answers, and with no twin left it changes only the sentence" {
  set_time_limit(120s)
  (start, twins) = each(("cod", "mid dim"), ("hand", "goad bend gain bind"), ("voyage", "uphold"))
  tab = open_tab("/?word={start}")
  for twin in twins.words() {
    tab.press("?")
    expect remark(tab).starts_with("Hint: a twin begins with ")
    type_letters(tab, twin)
    tab.press("enter")
  }

  // These leave the board empty, with a letter refused, and full.
  for letters in ["", "z", start] {
    type_letters(tab, letters)
    (said, shown, saved) = (remark(tab), tab.screen(), tab.stored(:unsent, saved_progress_key))
    tab.press("?")
    expect tab.screen() == shown.replace(said, "You’ve found every twin.")
    expect tab.stored(:unsent, saved_progress_key) == saved and tab.count(css(".sorry")) == 0
  }

  // Like any other sentence, it ends the reminder that Z was left out.
  tab.press("escape")
  type_letters(tab, "z?e")
  expect made(tab) == "E" and not remark(tab).contains("left out")
}

test "a letter names the leftmost unread cell, and the word counts with the last, missed or not" {
  (tab, is_by_chart) = (open_in_practice("hand"), each(false, true))
  click_columns(tab, bed)
  write(tab, :b, is_by_chart)
  expect remark(tab) == "Right, cell 1 is B. Cell 2 has dots 1-5. Which letter is it?"
  write(tab, :i, is_by_chart)
  expect remark(tab) == "Cell 2 is E, dots 1-5. Cell 3 has dots 1-4-5. Which letter is it?"
  expect made(tab) == "BE_" and found(tab).is_empty() and not is_glowing(tab)
  write(tab, :a, is_by_chart)
  expect remark(tab)
    == "Cell 3 is D, dots 1-4-5. A is dot 1. Found BED! Build on it, or clear the board for another."
  expect made(tab) == "BED" and found(tab) == ["BED"] and is_glowing(tab)
}

test "a miss gives the guessed letter's dots only once no cell is unread" {
  tab = open_in_practice("hand")
  click_columns(tab, bed)
  type_letters(tab, "bd")
  expect remark(tab) == "Cell 2 is E, dots 1-5. Cell 3 has dots 1-4-5. Which letter is it?"
  type_letters(tab, "f")
  expect remark(tab).starts_with("Cell 3 is D, dots 1-4-5. F is dots 1-2-4. Found BED!")

  // Neither half a letter nor a pair that isn't one is unread.
  tab.press("escape")
  click_columns(tab, [4, 1, 3, 2, 5])
  type_letters(tab, "d")
  expect remark(tab)
    == "Cell 2 is E, dots 1-5. D is dots 1-4-5. Cell 1 has dots 4-5, which isn’t a letter."
}

test "with no unread cell, a letter changes only the sentence, and a word keeps its glow" {
  tab = open_in_practice("hand")
  for columns in [List<Int>(), [4, 1], [1], [1, 4, 3, 2, 5, 6, 7, 8]] {
    click_columns(tab, columns)
    tab.click(css(".remark"))  // Otherwise the last column's tooltip would open.
    if columns.size == 8 { type_letters(tab, "bend") }
    (said, shown) = (remark(tab), tab.screen())
    type_letters(tab, "b")
    expect tab.screen()
      == shown.replace(said, "Pair two columns first, and then name their letter.")
    expect is_glowing(tab) == (columns.size == 8)
    tab.press("escape")
  }
}

test "a miss doesn't push the chart from under a finger" {
  set_time_limit(120s)
  for width in [340, 420, 500, 640, 900, 1280] {
    tab = open_tab("/?word=cowboy", browser: "{width} wide")
    tab.resize(width, 800)
    type_letters(tab, "boy")
    tab.click("Practice")
    height = tab.bounding_box(css("#board")).height
    for _ in 0..2 { tab.click("Swap the halves of cell 3") }
    type_letters(tab, "q")
    expect remark(tab).starts_with("Cell 3 is Y, dots 1-3-4-5-6. Q is dots 1-2-3-4-5. ")
    expect tab.bounding_box(css("#board")).height == height
  }
}
