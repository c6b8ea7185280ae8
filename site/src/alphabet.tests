import random
import test_tabs { BrowserTab, css, open_tab, wait }
import ./helpers {
  bed, bend, click_columns, crash_and_reopen, dots_drawn, found, hold, is_glowing, made,
  marks_drawn, open_in_practice, press_keys, remark, type_letters,
}

with test_tabs

fn possible(tab: BrowserTab) -> Text { tab.texts(css(".key.possible")).join("") }

test "the chart lights the letters that the spare columns can make" {
  tab = open_tab("/")
  expect possible(tab) == "ABCDEFGHIJKMNO"
  tab.click("A, dot 1")
  expect possible(tab) == "DEFGHIJMNO"
  tab.click("O, dots 1-3-5")
  expect possible(tab) == "DFG" and made(tab) == "AO"
}

test "a letter that can't be made says what it needs, and changes nothing" {
  tab = open_tab("/")
  type_letters(tab, "ab")
  expect remark(tab) == "B needs a blank column, and there’s none to spare."
  type_letters(tab, "c")
  expect remark(tab) == "C needs two columns with just the top dot, and there aren’t two to spare."
  type_letters(tab, "w")
  expect remark(tab) == "W needs a column with all three dots, and there’s none to spare."
  tab.click("U, dots 1-3-6, can’t be made")
  expect remark(tab) == "U needs a column with just the bottom dot, and there’s none to spare."
  expect made(tab) == "A"
  type_letters(tab, "hnda")
  expect remark(tab) == "Every column is in use. Erase a letter or clear the board."
}

test "a letter that was left out is still named after the next, until one is erased" {
  tab = open_tab("/")
  type_letters(tab, "bead")
  expect made(tab) == "BED" and found(tab) == ["BED"]
  expect remark(tab)
    == "Found BED! Build on it, or clear the board for another. A was left out for lack of a blank column."
  press_keys(tab, "backspace g")
  expect found(tab) == ["BED", "BEG"]
  expect remark(tab) == "Found BEG! Build on it, or clear the board for another."
  press_keys(tab, "enter b e a n")
  expect remark(tab) == "B-E-N isn’t in the word list. A was left out for lack of a blank column."
}

test "the chart draws each letter's own dots" {
  tab = open_tab("/")
  for position, letter in Letter.all {
    expect dots_drawn(tab, "#letter-{position}") == letter.cell().dots()
  }
}

fn heading(tab: BrowserTab) -> Text { tab.texts(css("#alphabet-title")).join("") }

fn make_and_name(tab: BrowserTab, start: Str, columns: [Int], guess: Str) {
  tab.visit("/?word={start}")
  click_columns(tab, columns)
  type_letters(tab, guess)
}

test "in practice the chart has no dots, and is the same whatever is on the board" {
  tab = open_in_practice("hand")
  for columns in [List<Int>(), [1], [4], [3, 2, 5, 6, 7, 8]] {
    click_columns(tab, columns)
    expect heading(tab) == "You know 0 of 26 letters" and tab.count(css(".key .glyph")) == 0
    expect tab.count(css(".key[class='plain key practice']")) == 26
    for letter in Letter.all {
      expect tab.name_of(css("#letter-{Int(letter)}")) == "{letter.capital()}, no marks"
    }
  }
}

test "a cell that's named rightly on the chart shows its letter, which earns a mark" {
  tab = open_in_practice("hand")
  click_columns(tab, [1, 4])
  expect remark(tab) == "Cell 1 has dots 1-2. Which letter is it?"
  tab.click("B, no marks")
  expect remark(tab) == "Right, cell 1 is B. B so far. A word needs at least 3 letters."
  expect made(tab) == "B" and marks_drawn(tab) == "B" and tab.is_focused("B, 1 mark")
}

test "no mark goes to a letter that's missed, guessed or printed above" {
  tab = open_in_practice("hand")
  click_columns(tab, bed)
  expect found(tab).is_empty()
  type_letters(tab, "bid")
  expect found(tab) == ["BED"] and marks_drawn(tab) == "B"
  tab.click("Swap the halves of cell 2")
  expect made(tab) == "B_D" and found(tab) == ["BED"]
  type_letters(tab, "i")
  expect found(tab) == ["BED", "BID"] and marks_drawn(tab) == "BI"
  tab.click("Swap the halves of cell 2")
  type_letters(tab, "e")
  expect remark(tab) == "Right, cell 2 is E. You’ve already found BED." and marks_drawn(tab) == "BI"
}

test "three puzzles make a letter known, through a reload and a crash, until it's missed" {
  var tab = open_in_practice("hand")
  for _ in 0..2 {
    click_columns(tab, [1, 4])
    type_letters(tab, "b")
    tab.click("Clear")
    expect marks_drawn(tab) == "B"
  }

  make_and_name(tab, "sad", [6, 4], "b")
  expect heading(tab) == "You know 0 of 26 letters" and tab.is_visible("B, 2 marks")
  make_and_name(tab, "idea", [4, 8], "b")
  expect heading(tab) == "You know 1 of 26 letters"
  tab.reload()
  expect heading(tab) == "You know 1 of 26 letters" and tab.is_checked("Practice")
  tab = crash_and_reopen(tab)
  make_and_name(tab, "bet", [3, 4], "b")
  expect made(tab) == "E" and tab.is_visible("B, 3 marks, known") and marks_drawn(tab) == "BBB"
  expect tab.texts(css(".known")) == ["B"]
  click_columns(tab, [1, 2])
  type_letters(tab, "l")
  expect heading(tab) == "You know 0 of 26 letters" and marks_drawn(tab) == ""
}

test "a letter passes over a cell that isn't one, and earns nothing on an empty board" {
  tab = open_in_practice("hand")
  type_letters(tab, "b")
  expect made(tab) == "" and remark(tab).starts_with("Pair two columns first")
  click_columns(tab, [4, 1, 3, 2])
  type_letters(tab, "e")
  expect remark(tab) == "Right, cell 2 is E. Cell 1 has dots 4-5, which isn’t a letter."
  expect made(tab) == "?E" and marks_drawn(tab) == "E"
}

test "letters that are shown by turning Practice off earn no marks" {
  tab = open_in_practice("hand")
  click_columns(tab, bend)
  for _ in 0..2 { tab.click("Practice") }
  type_letters(tab, "b")
  expect made(tab) == "BEND" and is_glowing(tab) and marks_drawn(tab) == ""
}

test "Enter that's held down on the chart names one cell" {
  tab = open_in_practice("hand")
  click_columns(tab, [1, 4, 3, 2])
  tab.focus("B, no marks")
  hold(tab, "enter")
  expect made(tab) == "B_"
}

test "a double click or tap on the chart names one cell, and costs the next letter nothing" {
  set_time_limit(120s)
  tab = open_in_practice("hand")
  click_columns(tab, [3, 2])
  type_letters(tab, "e")
  tab.click("Clear")
  click_columns(tab, [1, 4, 3, 2])
  if each(false, true) {
    for _ in 0..2 { tab.tap(css("#letter-1")) }
  } else {
    tab.double_click(css("#letter-1"))
  }

  expect remark(tab) == "Right, cell 1 is B. Cell 2 has dots 1-5. Which letter is it?"
  expect marks_drawn(tab) == "BE"
}

test "a doubled letter takes a pause in practice, but two letters don't, nor does ordinary play" {
  set_time_limit(120s)
  tab = open_in_practice("hand")
  click_columns(tab, [7, 8, 3, 6])
  tab.double_click(css("#letter-3"))
  expect made(tab) == "D_"
  wait(1s)
  tab.click(css("#letter-3"))
  expect made(tab) == "DD"

  tab.click("Clear")
  click_columns(tab, [7, 8, 3, 2])
  tab.tap(css("#letter-3"))
  wait(100ms)
  tab.tap(css("#letter-4"))
  expect made(tab) == "DE"

  for control in ["Practice", "Clear"] { tab.click(control) }
  tab.double_click(css("#letter-3"))
  expect made(tab) == "DD"
}

type Burst = double_click | clicks | taps

// Presses the spot where the key was at first, as a hand does even if the page moves under it.
fn press_quickly(tab: BrowserTab, letter: Letter, burst: Burst, count: Int) {
  (key, page) = (tab.bounding_box(css("#letter-{Int(letter)}")), tab.bounding_box(css(".page")))
  (x, y) = (key.x + key.width / 2 - page.x, key.y + 8.0 - page.y)
  tab.point_at(css(".page"), x, y)
  if burst == :double_click { return tab.double_click(css(".page")) }
  for _ in 0..count {
    if burst == :taps {
      tab.finger_down(css(".page"), x, y)
      tab.finger_up()
    } else {
      tab.pointer_down()
      tab.pointer_up()
    }

    wait(200ms)
  }
}

// 160 pixels is a small phone with its text doubled, where a longer sentence moves the chart.
test "any quick run of presses on a letter does just what typing it once does" {
  set_time_limit(480s)
  (burst, width) = (each(Burst.all), each(160, 1280))
  var rng = random.new(Int(burst) + width)
  (pressed, typed) = (open_tab("/"), open_tab("/", browser: "other"))
  for tab in [pressed, typed] {
    tab.resize(width, 1600)
    tab.click("Practice")
    click_columns(tab, bend)
    tab.click(css("h1"))  // This puts away the last column's tooltip.
  }

  // The board is BEND. The last letter has no cell to name.
  for letter in [Letter.b, :l, :n, :d, :a] {
    press_quickly(pressed, letter, burst, 2 + rng.below(3))
    typed.press(letter.name)
    expect pressed.screen() == typed.screen()
    wait(1s)  // The next letter may have moved to this spot, where a press now would be extra.
  }

  for tab in [pressed, typed] { tab.press("ctrl+z") }
  expect made(pressed) == "BEN_" and pressed.screen() == typed.screen()
}

test "a letter counts again at once by key, or after another letter or a move" {
  set_time_limit(120s)
  tab = open_in_practice("hand")
  (d, e) = (css("#letter-3"), css("#letter-4"))
  click_columns(tab, [7, 8, 3, 6, 1, 4])
  for key in [d, e, d] { tab.click(key) }
  expect made(tab) == "DDB"
  tab.press("ctrl+z")
  tab.click(d)
  expect made(tab) == "DDB"
  for key in ["d", "space", "enter"] {
    press_keys(tab, "ctrl+z ctrl+z ctrl+z")
    tab.click(d)
    press_keys(tab, "{key} {key}")
    expect made(tab) == "DDB"
  }
}

test "erasing an unread cell counts the word before it, and Undo keeps the find and the marks" {
  tab = open_in_practice("hand")
  click_columns(tab, [1, 4, 3, 2, 7, 8, 5, 6])
  type_letters(tab, "bed")
  expect made(tab) == "BED_" and found(tab).is_empty()
  tab.press("backspace")
  expect remark(tab) == "Found BED! Build on it, or clear the board for another."
  tab.click("Undo")
  expect remark(tab) == "Undone. Cell 4 has dots 1-3-4-5. Which letter is it?"
  expect found(tab) == ["BED"] and marks_drawn(tab) == "BE"
}
