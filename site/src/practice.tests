// Practice on the page. Its chart and marks are in practice_marks.tests, and practice_model.tests
// compares random play with a model.
import test_tabs { BrowserTab, css, open_tab, role, wait }
import ./helpers {
  bed, bend, click_columns, crash_and_reopen, enter_letter, found, hold, is_glowing, made,
  open_in_practice, open_with_touch, remark, tooltip, type_letters,
}

with test_tabs

// The switch.

test "Practice is off at first, covers every puzzle, and is remembered either way" {
  var tab = open_tab("/")
  expect not tab.is_checked(role(:switch, "Practice"))
  for (is_on, ending) in [(true, "make a letter."), (false, "make a letter, or just type.")] {
    tab.click("Practice")
    expect remark(tab).ends_with(ending)
    tab.click("Choose a word")
    tab.click("Surprise me")
    expect tab.is_checked("Practice") == is_on and remark(tab).ends_with(ending)
    tab = crash_and_reopen(tab)
    expect tab.is_checked("Practice") == is_on and remark(tab).ends_with(ending)
  }
}

test "a twin that's unread doesn't count until Practice is turned off" {
  tab = open_in_practice("hand")
  click_columns(tab, bend)
  expect made(tab) == "____" and remark(tab) == "Cell 1 has dots 1-2. Which letter is it?"
  expect tab.texts(css(".made small")) == ["dots 1-2", "dots 1-5", "dots 1-3-4-5", "dots 1-4-5"]
  expect tab.texts(css(".twins .count")) == ["0 of 4"] and not is_glowing(tab)
  expect not tab.is_visible("Next puzzle")
  for _ in 0..2 {
    tab.click("Practice")
    expect made(tab) == "BEND" and found(tab) == ["BEND"] and is_glowing(tab)
    expect tab.is_visible("★ Solved! You used all 8 columns.")
  }
}

test "a word that was found before isn't highlighted while it's unread" {
  tab = open_tab("/")
  type_letters(tab, "bed")
  tab.click("Practice")
  expect made(tab) == "BED" and is_glowing(tab)
  click_columns(tab, [4, 4])
  expect made(tab) == "_ED" and found(tab) == ["BED"] and not is_glowing(tab)
}

test "another tab follows the switch, and counts the word on its own board" {
  other = open_tab("/?word=hand")
  tab = open_in_practice("idea")
  click_columns(other, bed)
  expect other.is_checked("Practice") and made(other) == "___"
  tab.click("Practice")
  expect not other.is_checked("Practice") and made(other) == "BED" and found(other) == ["BED"]
}

test "practice can be played by touch on a small phone, and its switch adds no row" {
  set_time_limit(120s)
  tab = open_with_touch(address: "/?word=cowboy", width: each(340, 390, 490), height: 700)
  tab.tap("Practice")
  for piece in 0..12 { tab.tap(css("#piece-{piece}")) }
  tab.tap("C, no marks")
  expect made(tab) == "C_____" and not tab.overflows_horizontally(css("html"))
  (title, last) = (tab.bounding_box(css("hgroup")), tab.bounding_box("Choose a word"))
  expect last.y < title.y + title.height + last.height / 2
}

test "the Practice switch is level with the buttons beside it" {
  tab = open_tab("/")
  for width in [340, 390, 800, 1280, 1920] {
    tab.resize(width, 800)
    (switch, button) = (tab.bounding_box("Practice"), tab.bounding_box("How to play"))
    expect (switch.y + switch.height / 2 - button.y - button.height / 2).abs() < 1.0
  }
}

// Unread cells give nothing away.

// How many of the tooltips and labels in the two rows, and under the cells, have this letter.
fn times_named(tab: BrowserTab, capital: Str) -> Int {
  ["#rows", ".made"].sum(
    part => ["data-tip", "title", "aria-label"].sum(
      attribute => tab.count(css("{part} [{attribute}*='{capital}']"))
    )
  )
}

fn tooltip_over(tab: BrowserTab, selector: Str) -> Text {
  tab.hover(css(selector))
  wait(1s)
  tooltip(tab)
}

test "an unread cell has no tooltip, and no tooltip or label names its letter" {
  tab = open_in_practice("hand")
  click_columns(tab, [1, 4])
  expect made(tab) == "_"
  expect tooltip_over(tab, ".made .unread") == "" and tooltip_over(tab, ".made small") == ""
  expect times_named(tab, "B") == 0
  expect not tab.has_text(css("#rows"), "B") and not tab.has_text(css(".made"), "B")

  // The same checks do see a tooltip, and a preview of B with Practice off.
  expect tooltip_over(tab, ".swap") == "Swap halves"
  tab.click("Practice")
  click_columns(tab, [4])
  expect times_named(tab, "B") == 2 and tab.has_text(css("#rows"), "B")
}

test "in practice no column previews a letter, in its tooltip or its label either" {
  tab = open_in_practice("hand")
  click_columns(tab, [1])
  expect tab.count(css(".preview")) == 0 and not tab.screen().contains("makes")
  tab.hover("Column 4: blank, no dots")
  wait(1s)
  expect tooltip(tab) == "blank, no dots"
}

test "an unread cell is asked for before a stray or a half, and looks like neither" {
  tab = open_in_practice("hand")
  click_columns(tab, [4, 1])
  expect remark(tab) == "Cell 1 has dots 4-5, which isn’t a letter."
  click_columns(tab, [3, 2, 5])
  expect made(tab) == "?_½" and remark(tab) == "Cell 2 has dots 1-5. Which letter is it?"
  expect tab.texts(css(".made li:nth-child(2) > :is(.sr-only, small)")) == ["unread", "dots 1-5"]
}

// Everything that's shown or read out, but for the columns themselves and the numbers of dots.
fn all_but_dots(tab: BrowserTab) -> Text {
  tab.click(css(".remark"))
  tab.screen()
    .lines()
    .filter(line => not line.contains("[Cell 1, left"))
    .map(line => line.bytes.filter(byte => not byte.is_digit() and byte != '-').utf8_lossy())
    .join("\n")
}

// This names no part of the page, so it covers one that's added later.
test "apart from their dots, unread cells look and sound the same, whatever they spell" {
  tab = open_in_practice("hand")
  click_columns(tab, bend)
  type_letters(tab, "bend")
  var screens = Set<Text>()

  // These are BEND, which has been found, the twin BIND, and BEDN, which is no word.
  for columns in [[1, 4, 3, 2, 5, 6, 7, 8], [1, 4, 2, 3, 5, 6, 7, 8], [6, 4, 3, 2, 7, 8, 5, 1]] {
    tab.press("escape")
    click_columns(tab, columns)
    expect made(tab) == "____" and not is_glowing(tab)
    screens.add(all_but_dots(tab))
  }

  expect screens.size == 1
}

// Naming a cell.

test "a letter names the leftmost unread cell, and the word counts with the last, missed or not" {
  (tab, is_by_chart) = (open_in_practice("hand"), each(false, true))
  click_columns(tab, bed)
  enter_letter(tab, :b, is_by_chart)
  expect remark(tab) == "Right, cell 1 is B. Cell 2 has dots 1-5. Which letter is it?"
  enter_letter(tab, :i, is_by_chart)
  expect remark(tab) == "Cell 2 is E, dots 1-5. Cell 3 has dots 1-4-5. Which letter is it?"
  expect made(tab) == "BE_" and found(tab).is_empty() and not is_glowing(tab)
  enter_letter(tab, :a, is_by_chart)
  expect remark(tab)
    == "Cell 3 is D, dots 1-4-5. A is dot 1. Found BED! Build on it, or clear the board for another."
  expect made(tab) == "BED" and found(tab) == ["BED"] and is_glowing(tab)
}

test "a miss gives the guessed letter's dots only once no cell is unread" {
  tab = open_in_practice("hand")
  click_columns(tab, bed)
  type_letters(tab, "bd")
  expect remark(tab) == "Cell 2 is E, dots 1-5. Cell 3 has dots 1-4-5. Which letter is it?"
  type_letters(tab, "f")
  expect remark(tab).starts_with("Cell 3 is D, dots 1-4-5. F is dots 1-2-4. Found BED!")

  // Neither half a letter nor a pair that isn't one is unread.
  tab.press("escape")
  click_columns(tab, [4, 1, 3, 2, 5])
  type_letters(tab, "d")
  expect remark(tab)
    == "Cell 2 is E, dots 1-5. D is dots 1-4-5. Cell 1 has dots 4-5, which isn’t a letter."
}

test "with no unread cell, a letter changes only the sentence, and a word keeps its glow" {
  tab = open_in_practice("hand")
  for columns in [List<Int>(), [4, 1], [1], [1, 4, 3, 2, 5, 6, 7, 8]] {
    click_columns(tab, columns)
    tab.click(css(".remark"))  // Otherwise the last column's tooltip would open.
    if columns.size == 8 { type_letters(tab, "bend") }
    (said, shown) = (remark(tab), tab.screen())
    type_letters(tab, "b")
    expect tab.screen()
      == shown.replace(said, "Pair two columns first, and then name their letter.")
    expect is_glowing(tab) == (columns.size == 8)
    tab.press("escape")
  }
}

test "a miss doesn't push the chart from under a finger" {
  set_time_limit(120s)
  for width in [340, 420, 500, 640, 900, 1280] {
    tab = open_tab("/?word=cowboy", browser: "{width} wide")
    tab.resize(width, 800)
    type_letters(tab, "boy")
    tab.click("Practice")
    height = tab.bounding_box(css("#board")).height
    for _ in 0..2 { tab.click("Swap the halves of cell 3") }
    type_letters(tab, "q")
    expect remark(tab).starts_with("Cell 3 is Y, dots 1-3-4-5-6. Q is dots 1-2-3-4-5. ")
    expect tab.bounding_box(css("#board")).height == height
  }
}

test "typing in practice leaves the focus where it was, whether or not it names a cell" {
  tab = open_in_practice("hand")
  click_columns(tab, [1, 4])
  control: Str = each("Practice", "Swap the halves of cell 1", "Cell 1, right: blank, no dots")
  tab.focus(control)
  for _ in 0..2 {
    tab.press("b")
    expect made(tab) == "B" and tab.is_focused(control)
  }
}

test "a letter that's held down in practice names one cell" {
  tab = open_in_practice("hand")
  click_columns(tab, [1, 4, 3, 2])
  hold(tab, "b")
  expect made(tab) == "B_"
}

test "Enter that's held down on the chart names one cell" {
  tab = open_in_practice("hand")
  click_columns(tab, [1, 4, 3, 2])
  tab.focus("B, no marks")
  hold(tab, "enter")
  expect made(tab) == "B_"
}

// Undo.

test "in practice, cells come back unread or showing as they were" {
  tab = open_in_practice("hand")
  click_columns(tab, bed)
  type_letters(tab, "be")
  tab.press("escape")
  tab.click("Undo")
  expect made(tab) == "BE_" and found(tab).is_empty() and not is_glowing(tab)
  expect remark(tab) == "Undone. Cell 3 has dots 1-4-5. Which letter is it?"
}

test "Undo leaves the switch alone, and counts a word that it has shown since" {
  (tab, is_on_again) = (open_in_practice("hand"), each(false, true))
  click_columns(tab, bed)
  tab.press("escape")
  tab.click("Practice")
  if is_on_again { tab.click("Practice") }
  expect found(tab).is_empty()
  tab.click("Undo")
  expect made(tab) == "BED" and found(tab) == ["BED"] and tab.is_checked("Practice") == is_on_again
  expect remark(tab) == "Undone. Found BED! Build on it, or clear the board for another."
}

test "in practice Ctrl+Z names no cell, and works from the switch and the chart" {
  tab = open_in_practice("hand")
  click_columns(tab, [1, 4, 3, 2])
  for (control, left) in [("Practice", "_½"), ("B, no marks", "_")] {
    tab.focus(control)
    tab.press("ctrl+z")
    expect made(tab) == left and tab.is_focused(control)
  }
}
