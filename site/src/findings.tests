import test_tabs { css, open_tab }
import ./helpers {
  bed, bend, click_columns, dots_drawn, found, hag, made, press_keys, remark, type_letters,
}

with test_tabs

test "each word is listed and counted under its own heading" {
  tab = open_tab("/")
  expect tab.texts(css(".tally h3")) == ["Twins", "3 letters", "Bonus words"]
  expect tab.texts(css(".count")) == ["0 of 4", "0 of 29", "0 of 10"]
  click_columns(tab, bed)
  expect remark(tab) == "Found BED! Build on it, or clear the board for another."
  expect tab.texts(css(".count")) == ["0 of 4", "1 of 29", "0 of 10"]
  tab.click("Clear")
  click_columns(tab, hag)
  expect remark(tab) == "HAG is a rare one. That’s a bonus!"
  tab.click("Clear")
  expect tab.is_visible("Use all 8 columns at once. One twin solves the puzzle.")
  click_columns(tab, bend)
  expect tab.is_visible("★ Solved! You used all 8 columns.")
  expect remark(tab) == "BEND uses every column of HAND. It’s a twin!"
  expect found(tab) == ["BEND", "BED", "HAG"]
  expect tab.texts(css(".found.current")) == ["BEND"]
  expect tab.texts(css(".count")) == ["1 of 4", "1 of 29", "1 of 10"]
  expect tab.attribute(css(".twins .bar div"), "style") == "width: 25%;"
}

test "a word that's spelled twice counts once" {
  tab = open_tab("/")
  click_columns(tab, bed)
  tab.click("Erase")
  expect remark(tab) == "B-E so far. A word needs at least 3 letters."
  click_columns(tab, [7, 6])
  expect remark(tab) == "You’ve already found BED."
  expect found(tab) == ["BED"]
}

test "a word counts when taking columns away leaves it alone on the board" {
  tab = open_tab("/")
  press_keys(tab, "h a n d right space")
  expect found(tab).is_empty()
  press_keys(tab, "right space")
  expect found(tab) == ["AND"]

  press_keys(tab, "escape f o g a")
  tab.click("Swap the halves of cell 1")
  expect found(tab) == ["AND", "FOG"]
  tab.press("backspace")
  expect found(tab) == ["AND", "DOG", "FOG"]
}

test "the page says why the board doesn't count as a word" {
  tab = open_tab("/")
  click_columns(tab, [1, 2, 3, 4, 5, 6])
  expect remark(tab) == "H-A-N isn’t in the word list."
  click_columns(tab, [7, 8])
  expect remark(tab) == "That’s the word you started with. Pair its columns another way."
  click_columns(tab, [3])
  expect remark(tab) == "Cell 2 has half a letter. Choose its other half."
  click_columns(tab, [4])
  expect remark(tab) == "There’s a gap between your letters."
  click_columns(tab, [4, 3])
  expect remark(tab) == "Cell 2 has dot 4, which isn’t a letter."
  expect found(tab).is_empty()
}

test "each hint shows one more letter in braille, and is remembered" {
  tab = open_tab("/")
  expect tab.count(css(".hint")) == 0
  tab.click("Hint for a twin")
  tab.click("Hint for a twin")
  expect remark(tab) == "Hint: a twin begins with dots 1-2, then dots 1-5."
  tab.reload()
  expect tab.count(css(".hint .glyph")) == 2 and tab.count(css(".hint .unknown")) == 2
  expect dots_drawn(tab, ".hint .glyph:nth-of-type(1)") == [1, 2]
  expect dots_drawn(tab, ".hint .glyph:nth-of-type(2)") == [1, 5]
  for _ in 0..3 { tab.click("Hint for a twin") }
  expect remark(tab)
    == "Hint: a twin is dots 1-2, then dots 1-5, then dots 1-3-4-5, then dots 1-4-5."
  expect found(tab).is_empty()
}

test "hints move on as words are found, until there are none left" {
  tab = open_tab("/")
  tab.click("Hint for a twin")
  for twin in ["bend", "bind", "goad"] {
    type_letters(tab, twin)
    tab.press("enter")
  }

  expect tab.count(css(".hint")) == 0
  tab.click("Hint for a twin")
  expect remark(tab) == "Hint: a twin begins with dots 1-2-4-5."
  type_letters(tab, "gain")
  expect tab.is_visible("4 of 4") and not tab.is_visible("Hint for a twin")
}

test "the hint key says so once every twin is found" {
  tab = open_tab("/?word=cod")
  press_keys(tab, "d i m enter m i d ?")
  expect remark(tab) == "You’ve found every twin."
  expect made(tab) == "MID" and tab.texts(css(".twins .count")) == ["2 of 2"]
  expect tab.count(css("#board.triumphant")) == 1
}

test "a longer word has a heading for each length" {
  tab = open_tab("/?word=igloo")
  type_letters(tab, "robe")
  expect tab.texts(css(".tally h3")) == ["Twins", "4 letters", "3 letters", "Bonus words"]
  expect tab.texts(css(".count")) == ["0 of 3", "1 of 35", "1 of 57", "0 of 45"]
}

test "ROOF counts as a word" {
  tab = open_tab("/?word=igloo")
  type_letters(tab, "roof")
  expect remark(tab) == "Found ROOF! Build on it, or clear the board for another."
}

test "CAKED counts as an everyday word, and ICILY and WIKI as rare ones" {
  tab = open_tab("/?word=amazed")
  type_letters(tab, "caked")
  expect tab.has_text(css(".tally", showing: "5 letters"), "CAKED")
  tab.visit("/?word=police")
  press_keys(tab, "i c i l y enter w i k i")
  for word in ["ICILY", "WIKI"] {
    expect tab.has_text(css(".tally", showing: "Bonus words"), word)
  }
}

test "the starting word doesn't count, but a plain anagram of it is a twin" {
  tab = open_tab("/?word=cat")
  type_letters(tab, "cat")
  expect remark(tab) == "That’s the word you started with. Pair its columns another way."
  expect not tab.is_visible("Next puzzle")
  press_keys(tab, "enter a c t")
  expect remark(tab) == "ACT uses every column of CAT. It’s a twin!"
  expect tab.texts(css(".twins .count")) == ["1 of 3"] and tab.is_visible("Next puzzle")
}
