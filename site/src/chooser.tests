import test_tabs { BrowserTab, css, open_tab }
import ./helpers { found, made, press_keys, starting_word, type_letters }

with test_tabs

fn cut(tab: BrowserTab, text: Str) {
  tab.type("Your own word", text)
  tab.click("Cut it")
}

test "each starting word has a fresh board and its own finds, and Back returns to the last" {
  tab = open_tab("/")
  type_letters(tab, "bed")
  tab.click("Choose a word")
  cut(tab, " Beach ")
  expect starting_word(tab) == "BEACH" and tab.address() == "/?word=beach"
  expect made(tab) == "" and found(tab).is_empty()
  type_letters(tab, "ahead")
  tab.back()
  expect starting_word(tab) == "HAND" and made(tab) == "" and found(tab) == ["BED"]
}

test "a word that's unlisted or has no twin is refused, and the game is left alone" {
  tab = open_tab("/")
  type_letters(tab, "be")
  tab.click("Choose a word")
  cut(tab, "jazz")
  expect tab.is_visible("That word has no twin. No other listed word uses exactly its columns.")
  for text in ["dnah", "braille", "né!"] {
    cut(tab, text)
    expect tab.is_visible("That isn’t in the word list, which has words of 3 to 6 letters.")
  }

  tab.press_in("Your own word", "d")
  tab.press("escape")
  expect not tab.is_visible("Cut it")
  expect starting_word(tab) == "HAND" and made(tab) == "BE"
}

test "/, a word and Enter start that word, but the button leaves the field alone" {
  tab = open_tab("/")
  press_keys(tab, "/ c o d enter")
  expect starting_word(tab) == "COD" and tab.count(css("dialog")) == 0 and made(tab) == ""
  tab.click("Choose a word")
  expect tab.is_focused("Close") and not tab.is_focused("Your own word")
}
