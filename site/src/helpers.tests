import test_tabs { BrowserTab, css }
import ./word { Word }

pub fn spelled(text: Str) -> Word {
  Word.read(text) else panic("a test's word isn't all letters")
}

pub fn click_pieces(tab: BrowserTab, pieces: [Int]) {
  for piece in pieces { tab.click(css("#piece-{piece}")) }
}

// What's printed under the new cells.
pub fn made(tab: BrowserTab) -> Text { tab.texts(css(".made b")).join("") }

pub fn remark(tab: BrowserTab) -> Text { tab.texts(css(".remark")).join("") }

pub fn found(tab: BrowserTab) -> List<Text> { tab.texts(css(".found")) }

pub fn type_letters(tab: BrowserTab, letters: Str) {
  for letter in letters.chars { tab.press("{letter}") }
}

pub fn starting_word(tab: BrowserTab) -> Text { tab.texts(css(".start b")).join("") }
