import test_tabs { BrowserTab, css, open_tab }
import ./helpers { dots_drawn, found, made, press_keys, remark, type_letters }

with test_tabs

fn possible(tab: BrowserTab) -> Text { tab.texts(css(".key.possible")).join("") }

test "the chart lights the letters that the spare columns can make" {
  tab = open_tab("/")
  expect possible(tab) == "ABCDEFGHIJKMNO"
  tab.click("A, dot 1")
  expect possible(tab) == "DEFGHIJMNO"
  tab.click("O, dots 1-3-5")
  expect possible(tab) == "DFG" and made(tab) == "AO"
}

test "a letter that can't be made says what it needs, and changes nothing" {
  tab = open_tab("/")
  type_letters(tab, "ab")
  expect remark(tab) == "B needs a blank column, and there’s none to spare."
  type_letters(tab, "c")
  expect remark(tab) == "C needs two columns with just the top dot, and there aren’t two to spare."
  type_letters(tab, "w")
  expect remark(tab) == "W needs a column with all three dots, and there’s none to spare."
  tab.click("U, dots 1-3-6, can’t be made")
  expect remark(tab) == "U needs a column with just the bottom dot, and there’s none to spare."
  expect made(tab) == "A"
  type_letters(tab, "hnda")
  expect remark(tab) == "Every column is in use. Erase a letter or clear the board."
}

test "a letter that was left out is still named after the next, until one is erased" {
  tab = open_tab("/")
  type_letters(tab, "bead")
  expect made(tab) == "BED" and found(tab) == ["BED"]
  expect remark(tab)
    == "Found BED! Build on it, or clear the board for another. A was left out for lack of a blank column."
  press_keys(tab, "backspace g")
  expect found(tab) == ["BED", "BEG"]
  expect remark(tab) == "Found BEG! Build on it, or clear the board for another."
  press_keys(tab, "enter b e a n")
  expect remark(tab) == "B-E-N isn’t in the word list. A was left out for lack of a blank column."
}

test "the chart draws each letter's own dots" {
  tab = open_tab("/")
  for position, letter in Letter.all {
    expect dots_drawn(tab, "#letter-{position}") == letter.cell().dots()
  }
}
