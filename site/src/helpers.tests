import json
import test_tabs { BrowserTab, css, open_blank_tab, open_tab, role }
import ./braille { Letter }
import ./progress { Progress }
import ./word { Word }

pub fn spelled(text: Str) -> Word {
  Word.read(text) else panic("a test's word isn't all letters")
}

// Columns are numbered from 1, as their labels are. Only the page's ids count from 0.
pub fn click_columns(tab: BrowserTab, columns: [Int]) {
  for column in columns { tab.click(css("#piece-{column - 1}")) }
}

// The columns of HAND that spell these words.
pub const bed = [1, 4, 3, 2, 7, 8]
pub const bend = [1, 4, 3, 2, 5, 6, 7, 8]
pub const hag = [1, 2, 3, 4, 6, 8]

// What's printed under the new cells.
pub fn made(tab: BrowserTab) -> Text { tab.texts(css(".made b")).join("") }

pub fn remark(tab: BrowserTab) -> Text { tab.texts(css(".remark")).join("") }

pub fn found(tab: BrowserTab) -> List<Text> { tab.texts(css(".found")) }

pub fn type_letters(tab: BrowserTab, letters: Str) {
  for letter in letters.chars { tab.press("{letter}") }
}

// Presses each of the keys, whose names are separated by spaces.
pub fn press_keys(tab: BrowserTab, keys: Str) {
  for key in keys.words() { tab.press(key) }
}

// A press that lasts long enough for the key to repeat.
pub fn hold(tab: BrowserTab, key: Str) {
  tab.key_down(key)
  for _ in 0..3 { tab.key_repeat(key) }
  tab.key_up(key)
}

pub fn tooltip(tab: BrowserTab) -> Text { tab.texts(role(:tooltip)).join("") }

pub fn starting_word(tab: BrowserTab) -> Text { tab.texts(css(".start b")).join("") }

// The numbers of the dots that are drawn raised in a small braille cell.
pub fn dots_drawn(tab: BrowserTab, glyph: Str) -> List<Int> {
  [1, 2, 3, 4, 5, 6].filter(dot => {
    (x, y) = (if dot <= 3 { 5 } else { 15 }, 5 + 10 * ((dot - 1) % 3))
    tab.count(css("{glyph} .raised[cx='{x}'][cy='{y}']")) == 1
  })
}

// This is spelled out, and not imported, so that the tests fail if the page's key is renamed.
pub const saved_progress_key = "half-a-braille-letter"

pub fn saved_progress(tab: BrowserTab) -> Progress {
  json.decode<Progress>(tab.stored(:unsent, saved_progress_key) else "")
}

// Opens the page as if an earlier visit had saved this text as its progress.
pub fn open_with_progress(text: Str) -> BrowserTab {
  tab = open_tab("/")
  tab.store(:unsent, saved_progress_key, text)
  tab.reload()
  tab
}

// A browser that's killed can undo a minute of saves to :local, which here is all of them.
pub fn crash_and_reopen(tab: BrowserTab) -> BrowserTab {
  for key in tab.stored_keys(:local) { tab.store(:local, key, none, is_heard: false) }
  address = tab.address()
  tab.close()
  open_tab(address)
}

// The screen is a phone's, unless it's given another size.
pub fn open_with_touch(address: Str = "/", width: Int = 390, height: Int = 800) -> BrowserTab {
  tab = open_blank_tab()
  tab.add_touch_screen()
  tab.resize(width, height)
  tab.visit(address)
  tab
}

pub fn open_in_practice(start: Str) -> BrowserTab {
  tab = open_tab("/?word={start}")
  tab.click("Practice")
  tab
}

pub fn is_glowing(tab: BrowserTab) -> Bool {
  tab.count(css(".triumphant, .pleased, .found.current")) > 0
}

// The number of the column in each slot, or 0 for none. Only the threads tell like columns apart.
pub fn columns_placed(tab: BrowserTab) -> List<Int> {
  count = 2 * starting_word(tab).size
  middles = List.filled_by(count, place => 100 * (place / 2) + 30 + 40 * (place % 2))
  var placed = List.filled(count, 0)
  for piece, from in middles {
    thread = css(".threads [d^='M {from} ']")
    if tab.count(thread) == 0 { continue }
    path = tab.attribute(thread, "d") else ""
    slot = middles.find_where(to => path.ends_with(" {to} 100")) else panic("a thread is loose")
    placed[slot] = piece + 1
  }

  placed
}

pub const nothing_to_undo = "There’s nothing to undo."

// Each letter, once for every mark that's drawn under it.
pub fn marks_drawn(tab: BrowserTab) -> Text {
  Letter.all
    .map(letter => letter.capital().repeat(tab.count(css("#letter-{Int(letter)} .earned"))))
    .join("")
}

pub fn enter_letter(tab: BrowserTab, letter: Letter, is_by_chart: Bool) {
  if is_by_chart { tab.click(css("#letter-{Int(letter)}")) } else { tab.press(letter.name) }
}
