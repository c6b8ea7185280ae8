// What the page saves, and that it keeps it through reloads, crashes, other tabs and any button.
import random
import test_tabs { BrowserTab, css, open_blank_tab, open_tab }
import ./board { Board }
import ./dictionary
import ./helpers {
  bed, click_columns, crash_and_reopen, found, hag, made, marks_drawn, open_in_practice,
  open_with_progress, press_keys, saved_progress, saved_progress_key, spelled, starting_word,
  type_letters,
}
import ./puzzle { Puzzle }

with test_tabs

type Way = keys | chart | clicks | drag | swap | erase

// Spells the word on an empty board, in such a way that this kind of move is the last.
fn spell(tab: BrowserTab, start: Word, word: Word, way: Way) {
  var plan = Board(start)
  for letter in word.letters { plan.write(letter) }
  columns = plan.slots.filter_map(piece => piece).map(piece => Int(piece) + 1)
  last = columns.size - 1
  match way {
    :keys => type_letters(tab, word.text())
    :chart => for letter in word.letters { tab.click(css("#letter-{Int(letter)}")) }
    :clicks => click_columns(tab, columns)
    :drag => {
      click_columns(tab, columns[..last])
      tab.drag(css("#piece-{columns[last] - 1}"), css("#slot-{last}"))
    }
    :swap => {
      click_columns(tab, columns[..last - 1] + [columns[last], columns[last - 1]])
      tab.click("Swap the halves of cell {word.letters.size}")
    }
    :erase => {
      // A twin leaves no column to erase, so it's only clicked.
      spare =
        List.filled_by(plan.slots.size, i => i + 1).first_where(column => not columns.has(column))
      if spare is some(column) {
        tab.drag(css("#piece-{column - 1}"), css("#slot-{plan.slots.size - 1}"))
      }

      click_columns(tab, columns)
      if spare is not none { tab.press("backspace") }
    }
  }
}

test "an answer under any heading is saved under its puzzle, whichever move finishes it" {
  set_time_limit(120s)
  (tab, way) = (open_blank_tab(), each(Way.all))
  list = dictionary.load()
  starts: Str = if way == :keys { "bet hand beach voyage" } else { "voyage" }
  for text in starts.words() {
    tab.visit("/?word={text}")
    playing = Puzzle(spelled(text), list)
    for group in playing.groups() {
      word = playing.words_in(group)[0]
      spell(tab, playing.start, word, way)
      expect tab.texts(css(".found.current")) == [word.capitals()]
      stored = saved_progress(tab)
      expect Set.of(stored.record_for(playing.start).found)
        == Set.of(found(tab).map(shown => shown.lower_ascii()))
      tab.press("escape")
    }
  }
}

test "a six-letter twin solves its puzzle and no other, for good" {
  tab = open_tab("/?word=voyage")
  type_letters(tab, "uphold")
  for _ in 0..2 {
    expect tab.texts(css(".twins .count")) == ["1 of 1"] and tab.is_visible("Next puzzle")
    tab.reload()
  }

  tab.click("Choose a word")
  expect tab.texts(css(".choice.solved")) == ["VOYAGE ★ Solved"]
}

test "a puzzle that was just solved is still solved after the browser crashes" {
  tab = open_tab("/")
  type_letters(tab, "bind")
  reopened = crash_and_reopen(tab)
  expect found(reopened) == ["BIND", "BIN"] and reopened.is_visible("Next puzzle")
}

test "what an earlier version saved is carried over, and then outlasts a crash too" {
  tab = open_blank_tab()
  tab.store(
    :local,
    saved_progress_key,
    `{"records":{"hand":{"found":["bed"]},"idea":{"letters_hinted":{"ache":2}}},"last_played":"idea"}`,
  )
  tab.visit("/")
  expect starting_word(tab) == "IDEA"
  type_letters(tab, "bee")
  reopened = crash_and_reopen(tab)
  expect found(reopened) == ["BEE"] and reopened.count(css(".hint .glyph")) == 2
  expect found(open_tab("/?word=hand")) == ["BED"]
}

test "an earlier visit's save is read, and only its answers are counted" {
  tab = open_with_progress(
    `{"records":{"hand":{"found":["bed","bed","zoo","né",""],"letters_hinted":{"bend":99}}}}`
  )
  expect found(tab) == ["BED"] and tab.texts(css(".count")) == ["0 of 4", "1 of 29", "0 of 10"]
  expect tab.count(css(".hint .glyph")) == 4
  expect tab.is_visible("Use all 8 columns at once. One twin solves the puzzle.")
}

test "the game goes on if what was saved can't be read" {
  tab = open_with_progress("[oops")
  click_columns(tab, bed)
  expect found(tab) == ["BED"]
}

test "the game goes on if nothing can be saved" {
  tab = open_tab("/")
  tab.set_storage_full(true)
  click_columns(tab, bed)
  expect found(tab) == ["BED"]
}

test "the switch works when nothing can be saved" {
  tab = open_tab("/")
  tab.set_storage_full(true)
  tab.click("Practice")
  click_columns(tab, [1, 4])
  expect tab.is_checked("Practice") and made(tab) == "_"
}

test "a find and its star stay on the shelf after the word has left the list" {
  // Neither is listed, and DNAH has just the columns of HAND.
  tab = open_with_progress(`{"records":{"hand":{"found":["dnah"]},"idea":{"found":["dae"]}}}`)
  type_letters(tab, "bed")
  expect tab.is_visible("Next puzzle") and tab.texts(css(".twins .count")) == ["0 of 4"]
  tab.click("Choose a word")
  expect tab.is_visible("HAND ★ Solved") and tab.is_visible("IDEA 1 found")
}

test "earlier progress is kept, and keys alone turn Practice on and earn a mark" {
  tab = open_with_progress(
    `{"records":{"hand":{"found":["goad"],"letters_hinted":{"bend":1}}},"last_played":"hand"}`
  )
  for is_on in [false, true] {
    if is_on {
      press_keys(tab, "tab space right space right right right space b")
    }

    expect tab.is_checked("Practice") == is_on and found(tab) == ["GOAD"]
    expect tab.count(css(".hint .glyph")) == 1
    expect tab.is_visible("★ Solved! You used all 8 columns.")
  }

  expect marks_drawn(tab) == "B" and tab.is_focused(css("#piece-3"))
}

test "words found in two tabs are all there after a reload" {
  (first, second) = (open_tab("/"), open_tab("/"))
  click_columns(first, bed[..4])
  click_columns(second, hag)
  click_columns(first, bed[4..])
  second.reload()
  expect found(first) == ["BED", "HAG"] and found(second) == ["BED", "HAG"]
}

test "two tabs share their marks, and a miss in one takes those from the other" {
  (first, second) = (open_in_practice("hand"), open_tab("/?word=sad"))
  click_columns(first, [1, 4, 3, 2])
  click_columns(second, [6, 4])
  for tab in [first, second] { type_letters(tab, "b") }
  type_letters(first, "e")
  expect marks_drawn(first) == "BBE" and marks_drawn(second) == "BBE"
  click_columns(second, [4, 4])
  type_letters(second, "l")
  expect marks_drawn(first) == "E"
}

// No shorter word is found on the way to these, and neither twin is the one that's hinted at.
table Start | short_word: Text | twin: Text {
  hand      | "BED"            | "GOAD"
  idea      | "BEE"            | "EACH"
}

type Step = find_short_word | find_twin | hint | follow_link | reload | switch_tabs | crash
data Earned { words: Set<Text> = Set(), hints: Int = 0 }

test "whatever two tabs do, each shows just the finds and hints of its puzzle" {
  set_time_limit(120s)
  var rng = random.new(each(0..4)), steps = Step.all.flat_map(step => List.filled(3, step))
  rng.shuffle(edit steps)
  var tabs = [open_tab("/?word=hand"), open_tab("/?word=hand")], starts = [Start.hand, :hand]
  var model = [Earned {}, Earned {}]
  for step in steps + [:crash] {
    (tab, start) = (tabs[0], starts[0])
    match step {
      :find_short_word | :find_twin => {
        word = if step == :find_twin { start.twin } else { start.short_word }
        type_letters(tab, word)
        tab.press("enter")
        model[Int(start)].words.add(word)
      }
      :hint => {
        tab.press("?")
        model[Int(start)].hints += 1
      }
      :follow_link => {
        starts[0] = if start == :hand { :idea } else { :hand }
        tab.visit("/?word={starts[0].name}")
      }
      :reload => tab.reload()
      :switch_tabs => {
        tabs.reverse()
        starts.reverse()
      }
      :crash => {
        tabs[1].close()
        tabs = [crash_and_reopen(tab), open_tab("/?word={starts[1].name}")]
      }
    }

    for i, shown in tabs {
      earned = model[Int(starts[i])]
      expect Set.of(found(shown)) == earned.words
      expect shown.count(css(".hint .glyph")) == earned.hints
      expect shown.is_visible("Next puzzle") == earned.words.has(starts[i].twin)
    }
  }
}

test "Surprise me leaves a puzzle's finds, star and hints as they were" {
  tab = open_tab("/")
  type_letters(tab, "goad")
  for control in ["Hint for a 3-letter word", "Choose a word", "Surprise me", "Choose a word"] {
    tab.click(control)
  }

  tab.click(css(".choice", showing: "HAND"))
  for _ in 0..2 {
    expect starting_word(tab) == "HAND" and found(tab) == ["GOAD"]
    expect tab.is_visible("★ Solved! You used all 8 columns.")
    expect tab.count(css(".tally:nth-of-type(2) .hint .glyph")) == 1
    tab.reload()
  }
}

// The names of the buttons and switches that Tab stops at.
fn buttons_in_reach(tab: BrowserTab) -> Set<Text> {
  var names = Set<Text>()
  for _ in 0..tab.count(css("button:not([tabindex='-1']), [role=switch]")) {
    tab.press("tab")
    if tab.count(css("button:focus, [role=switch]:focus")) == 1 {
      names.add(tab.name_of(css(":focus")))
    }
  }

  names
}

fn open_hand_with_a_letter(tab: BrowserTab, dialog: Str?) {
  tab.visit("/?word=hand")
  if tab.is_checked("Practice") { tab.click("Practice") }
  tab.press("b")
  if dialog is some(opener) { tab.click(opener) }
}

// This names only the buttons that open a dialog, so it covers one that's added later.
test "no button or key takes away a find, a hint or a star, in this puzzle or another" {
  set_time_limit(480s)
  dialog: Str? = each(none, "How to play", "Choose a word")
  tab = open_blank_tab()

  // Each has a twin, and the word that ? hints at first.
  earned = [("idea", "each", "ache"), ("voyage", "uphold", "uphold"), ("hand", "goad", "bend")]
  for (start, twin, _) in earned {
    tab.visit("/?word={start}")
    type_letters(tab, "?{twin}")
  }

  open_hand_with_a_letter(tab, dialog)
  buttons = buttons_in_reach(tab)
  expect not buttons.is_empty()
  for button in buttons {
    open_hand_with_a_letter(tab, dialog)
    tab.click(button)
    press_keys(tab, "escape e backspace ? enter")
    stored = saved_progress(tab)
    for (start, twin, hinted) in earned {
      kept = stored.record_for(spelled(start))
      expect kept.found.has(twin) and kept.letters_hinted.has(hinted)
      expect stored.has_solved(spelled(start))
    }
  }
}
