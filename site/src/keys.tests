import test_tabs { css, open_tab }
import ./helpers { click_pieces, found, made, type_letters }

with test_tabs

test "words can be typed, erased and cleared" {
  tab = open_tab("/")
  type_letters(tab, "Bind")
  expect found(tab) == ["BIND", "BIN"]
  tab.press("backspace")
  expect made(tab) == "BIN"
  tab.press("escape")
  expect made(tab) == ""
  tab.press("backspace")
  expect found(tab) == ["BIND", "BIN"]
}

test "Enter after typing clears the board, and doesn't press the last button used" {
  tab = open_tab("/")
  click_pieces(tab, [0, 3])
  type_letters(tab, "ed")
  tab.press("enter")
  expect made(tab) == "" and found(tab) == ["BED"]
}

test "the browser's own shortcuts write nothing" {
  tab = open_tab("/")
  tab.press("ctrl+f")
  tab.press("alt+d")
  expect made(tab) == ""
}

test "a twin can be made with the arrows and Space alone" {
  tab = open_tab("/")
  tab.focus(css("#piece-0"))
  for key in "space right right right space left space left space".words() { tab.press(key) }
  expect made(tab) == "BE"
  for key in "end left left left space right space right enter right enter".words() {
    tab.press(key)
  }

  expect found(tab) == ["BEND"]
  for key in "down right space".words() { tab.press(key) }
  expect made(tab) == "½END" and tab.is_focused(css("#slot-0"))
  tab.press("up")
  expect tab.is_focused(css("#piece-0"))
}

test "each row of columns is one stop for Tab" {
  tab = open_tab("/")
  click_pieces(tab, [2])
  tab.press("tab")
  expect tab.is_focused(css("#slot-0"))
  tab.press("shift+tab")
  expect tab.is_focused(css("#piece-2"))
}

test "an arrow goes to the columns from anywhere" {
  tab = open_tab("/")
  tab.press("right")
  expect tab.is_focused(css("#piece-0"))
}

test "there are keys for a hint and for choosing a word" {
  tab = open_tab("/")
  tab.press("?")
  expect tab.is_visible("Hint: a twin begins with dots 1-2.")
  tab.press("/")
  expect tab.is_visible("Your own word")
}
