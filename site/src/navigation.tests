import json
import test_tabs { css, open_tab }
import ./dictionary
import ./helpers {
  found, made, nothing_to_undo, open_with_progress, press_keys, remark, spelled, starting_word,
  type_letters,
}
import ./progress { Progress }
import ./puzzle { Puzzle }

with test_tabs

test "Back and then Forward keep a puzzle's finds, but not its board or its steps" {
  tab = open_tab("/")
  press_keys(tab, "b e d / c o d enter d i m")
  tab.back()
  expect starting_word(tab) == "HAND"
  tab.forward()
  expect starting_word(tab) == "COD" and made(tab) == "" and found(tab) == ["DIM"]
  tab.click("Undo")
  expect remark(tab) == nothing_to_undo
}

test "a link opens its word, and a later visit goes on with it" {
  tab = open_tab("/?word=lime")
  expect starting_word(tab) == "LIME"
  expect starting_word(open_tab("/")) == "LIME"
}

test "a link may have spaces and capitals, and an unlisted word leaves the last puzzle" {
  tab = open_tab("/?word=%20COD%20")
  expect starting_word(tab) == "COD" and tab.address() == "/?word=cod"
  expect tab.count(css(".toast")) == 0
  for word in ["lime", "dnah"] { tab.visit("/?word={word}") }
  expect starting_word(tab) == "LIME" and tab.address() == "/?word=lime"
  expect tab.has_text(
    css(".toast"),
    "This link’s word can’t be played. That isn’t in the word list, which has words of 3 to 6 letters.",
  )
}

test "a link can't start a word that has no twin" {
  tab = open_tab("/?word=jazz")
  expect starting_word(tab) == "HAND" and tab.address() == "/?word=hand"
  expect tab.has_text(css(".toast"), "That word has no twin.")
}

test "a twin solves the puzzle and offers the next, and the shelf shows how far each has got" {
  tab = open_tab("/")
  type_letters(tab, "bin")
  expect not tab.is_visible("Next puzzle")
  type_letters(tab, "d")
  tab.click("Next puzzle")
  expect starting_word(tab) == "IDEA" and not tab.is_visible("Next puzzle")
  type_letters(tab, "bee")
  tab.click("Choose a word")
  expect tab.texts(css(".choice.solved")) == ["HAND ★ Solved"]
  expect tab.texts(css(".choice[aria-current=true]")) == ["IDEA 1 found"]
  tab.click("COWBOY")
  expect starting_word(tab) == "COWBOY"
}

test "there's still a next puzzle once the whole shelf is solved" {
  list = dictionary.load()
  starts = shelf.Level.all.flat_map(level => level.starts())
  var played = Progress()
  for start in starts {
    played.add_found(start, Puzzle(start, list).words_in(:twins)[0])
  }

  tab = open_with_progress(json.encode(played))
  tab.click("Next puzzle")
  expect not starts.has(spelled(starting_word(tab)))
}

test "a surprise is a different word" {
  tab = open_tab("/")
  tab.click("Choose a word")
  tab.click("Surprise me")
  expect starting_word(tab) != "HAND"
  expect tab.address() == "/?word={starting_word(tab).lower_ascii()}"
}

test "every surprise is an everyday word that has a twin" {
  (tab, list) = (open_tab("/"), dictionary.load())
  for _ in 0..12 {
    tab.press("/")
    tab.click("Surprise me")
    start = spelled(starting_word(tab))
    expect list.any(entry => entry.word == start and not entry.is_rare)
    expect list.any(entry => entry.word.is_twin_of(start))
  }
}
