import random
import test_tabs { css, open_tab }
import ./helpers { enter_letter, made, remark, saved_progress_key, type_letters }

with test_tabs

test "a word's sentence ends with the latest letter that was left out, and what it lacked" {
  set_time_limit(120s)
  var rng = random.new(each(0..3))
  (tab, careful) = (open_tab("/?word=cowboy"), open_tab("/?word=cowboy", browser: "other"))
  for _ in 0..4 {
    // The careful player writes only the letters that were accepted.
    var reminder = ""
    for _ in 0..10 {
      (letter, had) = (Letter.all[rng.below(26)], made(tab))
      enter_letter(tab, letter, rng.below(2) == 0)
      if made(tab) != had {
        enter_letter(careful, letter, false)
        expect remark(tab) == remark(careful) + reminder
      } else if remark(tab).cut_text(" needs ").1 is some(reason) {
        reminder = " {letter.capital()} was left out for lack of {reason.cut_text(", and").0}."
      }
    }

    for player in [tab, careful] { player.press("escape") }
  }
}

type Interruption =
  | erase
  | clear
  | undo
  | move_column
  | swap_halves
  | hint
  | new_puzzle
  | same_puzzle

test "anything else that sets the sentence ends the reminder" {
  (tab, interruption) = (open_tab("/?word=cowboy"), each(Interruption.all))
  type_letters(tab, "bzo")
  expect remark(tab).contains("Z was left out")
  match interruption {
    :erase => tab.click("Erase")
    :clear => tab.click("Clear")
    :undo => tab.click("Undo")
    :move_column => tab.click(css("#slot-3"))
    :swap_halves => tab.click("Swap the halves of cell 2")
    :hint => tab.click("Hint for a twin")
    :new_puzzle | :same_puzzle => {
      tab.click("Choose a word")
      tab.click(if interruption == :new_puzzle { "HAND" } else { css("[aria-current=true]") })
    }
  }

  expect not remark(tab).contains("left out")
  type_letters(tab, "e")
  expect made(tab).ends_with("E") and not remark(tab).contains("left out")
}

test "a long reminder doesn't push the chart from under a finger" {
  set_time_limit(120s)
  for width in [340, 420, 500, 640, 900, 1280] {
    tab = open_tab("/", browser: "{width} wide")
    tab.resize(width, 800)
    height = tab.bounding_box(css("#board")).height
    type_letters(tab, "bted")
    expect remark(tab).ends_with("for lack of a column with just the middle and bottom dots.")
    expect tab.bounding_box(css("#board")).height == height
  }
}

test "the hint key always answers, and with no twin left it changes only the sentence" {
  set_time_limit(120s)
  (start, twins) = each(("cod", "mid dim"), ("hand", "goad bend gain bind"), ("voyage", "uphold"))
  tab = open_tab("/?word={start}")
  for twin in twins.words() {
    tab.press("?")
    expect remark(tab).starts_with("Hint: a twin begins with ")
    type_letters(tab, twin)
    tab.press("enter")
  }

  // These leave the board empty, with a letter refused, and full.
  for letters in ["", "z", start] {
    type_letters(tab, letters)
    (said, shown, saved) = (remark(tab), tab.screen(), tab.stored(:unsent, saved_progress_key))
    tab.press("?")
    expect tab.screen() == shown.replace(said, "You’ve found every twin.")
    expect tab.stored(:unsent, saved_progress_key) == saved and tab.count(css(".sorry")) == 0
  }

  // Like any other sentence, it ends the reminder that Z was left out.
  tab.press("escape")
  type_letters(tab, "z?e")
  expect made(tab) == "E" and not remark(tab).contains("left out")
}
