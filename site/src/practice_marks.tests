// The chart in practice, and the marks that it shows. The rule for marks is tested in marks.tests.
import test_tabs { BrowserTab, css }
import ./braille { Letter }
import ./helpers {
  bed, bend, click_columns, crash_and_reopen, found, is_glowing, made, marks_drawn,
  open_in_practice, remark, type_letters,
}

with test_tabs

fn heading(tab: BrowserTab) -> Text { tab.texts(css("#alphabet-title")).join("") }

fn make_and_name(tab: BrowserTab, start: Str, columns: [Int], guess: Str) {
  tab.visit("/?word={start}")
  click_columns(tab, columns)
  type_letters(tab, guess)
}

test "in practice the chart has no dots, and is the same whatever is on the board" {
  tab = open_in_practice("hand")
  for columns in [List<Int>(), [1], [4], [3, 2, 5, 6, 7, 8]] {
    click_columns(tab, columns)
    expect heading(tab) == "You know 0 of 26 letters" and tab.count(css(".key .glyph")) == 0
    expect tab.count(css(".key[class='plain key practice']")) == 26
    for letter in Letter.all {
      expect tab.name_of(css("#letter-{Int(letter)}")) == "{letter.capital()}, no marks"
    }
  }
}

test "a cell that's named rightly on the chart shows its letter, which earns a mark" {
  tab = open_in_practice("hand")
  click_columns(tab, [1, 4])
  expect remark(tab) == "Cell 1 has dots 1-2. Which letter is it?"
  tab.click("B, no marks")
  expect remark(tab) == "Right, cell 1 is B. B so far. A word needs at least 3 letters."
  expect made(tab) == "B" and marks_drawn(tab) == "B" and tab.is_focused("B, 1 mark")
}

test "no mark goes to a letter that's missed, guessed or printed above" {
  tab = open_in_practice("hand")
  click_columns(tab, bed)
  expect found(tab).is_empty()
  type_letters(tab, "bid")
  expect found(tab) == ["BED"] and marks_drawn(tab) == "B"
  tab.click("Swap the halves of cell 2")
  expect made(tab) == "B_D" and found(tab) == ["BED"]
  type_letters(tab, "i")
  expect found(tab) == ["BED", "BID"] and marks_drawn(tab) == "BI"
  tab.click("Swap the halves of cell 2")
  type_letters(tab, "e")
  expect remark(tab) == "Right, cell 2 is E. You’ve already found BED." and marks_drawn(tab) == "BI"
}

test "three puzzles make a letter known, through a reload and a crash, until it's missed" {
  var tab = open_in_practice("hand")
  for _ in 0..2 {
    click_columns(tab, [1, 4])
    type_letters(tab, "b")
    tab.click("Clear")
    expect marks_drawn(tab) == "B"
  }

  make_and_name(tab, "sad", [6, 4], "b")
  expect heading(tab) == "You know 0 of 26 letters" and tab.is_visible("B, 2 marks")
  make_and_name(tab, "idea", [4, 8], "b")
  expect heading(tab) == "You know 1 of 26 letters"
  tab.reload()
  expect heading(tab) == "You know 1 of 26 letters" and tab.is_checked("Practice")
  tab = crash_and_reopen(tab)
  make_and_name(tab, "bet", [3, 4], "b")
  expect made(tab) == "E" and tab.is_visible("B, 3 marks, known") and marks_drawn(tab) == "BBB"
  expect tab.texts(css(".known")) == ["B"]
  click_columns(tab, [1, 2])
  type_letters(tab, "l")
  expect heading(tab) == "You know 0 of 26 letters" and marks_drawn(tab) == ""
}

test "a letter passes over a cell that isn't one, and earns nothing on an empty board" {
  tab = open_in_practice("hand")
  type_letters(tab, "b")
  expect made(tab) == "" and remark(tab).starts_with("Pair two columns first")
  click_columns(tab, [4, 1, 3, 2])
  type_letters(tab, "e")
  expect remark(tab) == "Right, cell 2 is E. Cell 1 has dots 4-5, which isn’t a letter."
  expect made(tab) == "?E" and marks_drawn(tab) == "E"
}

test "letters that are shown by turning Practice off earn no marks" {
  tab = open_in_practice("hand")
  click_columns(tab, bend)
  for _ in 0..2 { tab.click("Practice") }
  type_letters(tab, "b")
  expect made(tab) == "BEND" and is_glowing(tab) and marks_drawn(tab) == ""
}

test "erasing an unread cell counts the word before it, and Undo keeps the find and the marks" {
  tab = open_in_practice("hand")
  click_columns(tab, [1, 4, 3, 2, 7, 8, 5, 6])
  type_letters(tab, "bed")
  expect made(tab) == "BED_" and found(tab).is_empty()
  tab.press("backspace")
  expect remark(tab) == "Found BED! Build on it, or clear the board for another."
  tab.click("Undo")
  expect remark(tab) == "Undone. Cell 4 has dots 1-3-4-5. Which letter is it?"
  expect found(tab) == ["BED"] and marks_drawn(tab) == "BE"
}

test "Undo hides a named letter again, but neither takes back a mark nor a miss" {
  tab = open_in_practice("sad")
  click_columns(tab, [6, 4])
  type_letters(tab, "b")
  tab.click("Undo")
  expect made(tab) == "_" and remark(tab) == "Undone. Cell 1 has dots 1-2. Which letter is it?"
  expect tab.is_visible("B, 1 mark")
  type_letters(tab, "b")
  expect made(tab) == "B" and tab.is_visible("B, 1 mark")

  tab.visit("/?word=hand")
  click_columns(tab, [1, 4])
  type_letters(tab, "l")
  tab.click("Undo")
  expect made(tab) == "_" and tab.is_visible("B, no marks")
  type_letters(tab, "b")
  expect made(tab) == "B" and tab.is_visible("B, no marks")
}
