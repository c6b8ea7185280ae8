import test_tabs { css, open_tab, wait }
import ./helpers { click_pieces, found, made, press_keys, tooltip, type_letters }

with test_tabs

test "words can be typed, erased and cleared" {
  tab = open_tab("/")
  type_letters(tab, "Bind")
  expect found(tab) == ["BIND", "BIN"]
  tab.press("backspace")
  expect made(tab) == "BIN"
  tab.press("escape")
  expect made(tab) == ""
  tab.press("backspace")
  expect found(tab) == ["BIND", "BIN"]
}

test "one Escape hides the focused column's tooltip and clears the board" {
  tab = open_tab("/")
  press_keys(tab, "right space right space right")
  wait(1s)
  expect made(tab) == "H" and tooltip(tab) == "top dot (dot 1)"
  tab.press("escape")
  expect made(tab) == "" and tooltip(tab) == ""
  expect tab.is_focused(css("#piece-2"))
}

test "one Escape hides a tooltip under the pointer and clears the board, in a later puzzle too" {
  tab = open_tab("/?word=bet")
  tab.click("Choose a word")
  tab.click("HAND")
  for (target, tip) in [
    ("#piece-2", "top dot (dot 1)"),
    ("#slot-1", "middle dot (dot 5)"),
    (".swap", "Swap halves"),
  ] {
    type_letters(tab, "h")
    tab.hover(css(target))
    wait(1s)
    expect made(tab) == "H" and tooltip(tab) == tip
    tab.press("escape")
    expect made(tab) == "" and tooltip(tab) == ""
  }
}

test "an Escape that closes a dialog leaves the board alone, however long it's held" {
  tab = open_tab("/")
  press_keys(tab, "right space right space right")
  wait(1s)
  tab.press("/")
  wait(1s)
  expect tab.count(css("dialog")) == 1
  tab.key_down("escape")
  wait(1s)
  tab.key_repeat("escape")
  tab.key_repeat("escape")
  tab.key_up("escape")
  expect tab.count(css("dialog")) == 0 and made(tab) == "H"
  tab.press("escape")
  expect made(tab) == ""
}

test "Escape with another key held leaves the board alone" {
  tab = open_tab("/")
  press_keys(tab, "h shift+escape ctrl+escape alt+escape meta+escape")
  expect made(tab) == "H"
}

test "Enter after typing clears the board, and doesn't press the last button used" {
  tab = open_tab("/")
  click_pieces(tab, [0, 3])
  type_letters(tab, "ed")
  tab.press("enter")
  expect made(tab) == "" and found(tab) == ["BED"]
}

test "the browser's own shortcuts write nothing" {
  tab = open_tab("/")
  tab.press("ctrl+f")
  tab.press("alt+d")
  expect made(tab) == ""
}

test "a twin can be made with the arrows and Space alone" {
  tab = open_tab("/")
  tab.focus(css("#piece-0"))
  for key in "space right right right space left space left space".words() { tab.press(key) }
  expect made(tab) == "BE"
  for key in "end left left left space right space right enter right enter".words() {
    tab.press(key)
  }

  expect found(tab) == ["BEND"]
  for key in "down right space".words() { tab.press(key) }
  expect made(tab) == "½END" and tab.is_focused(css("#slot-0"))
  tab.press("up")
  expect tab.is_focused(css("#piece-0"))
}

test "each row of columns is one stop for Tab" {
  tab = open_tab("/")
  click_pieces(tab, [2])
  tab.press("tab")
  expect tab.is_focused(css("#slot-0"))
  tab.press("shift+tab")
  expect tab.is_focused(css("#piece-2"))
}

test "an arrow goes to the columns from anywhere" {
  tab = open_tab("/")
  tab.press("right")
  expect tab.is_focused(css("#piece-0"))
}

test "there are keys for a hint and for choosing a word" {
  tab = open_tab("/")
  tab.press("?")
  expect tab.is_visible("Hint: a twin begins with dots 1-2.")
  tab.press("/")
  expect tab.is_visible("Your own word")
}
