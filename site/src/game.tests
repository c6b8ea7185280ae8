import random
import test_tabs { BrowserTab, css, open_blank_tab, open_tab }
import ./helpers {
  bed, bend, click_columns, columns_placed, crash_and_reopen, found, is_glowing, made,
  nothing_to_undo, open_in_practice, press_keys, progress_key, remark, saved_progress, spelled,
  starting_word, type_letters,
}

with test_tabs

test "a puzzle that was just solved is still solved after the browser crashes" {
  tab = open_tab("/")
  type_letters(tab, "bind")
  reopened = crash_and_reopen(tab)
  expect found(reopened) == ["BIND", "BIN"] and reopened.is_visible("Next puzzle")
}

test "what an earlier version saved is carried over, and then outlasts a crash too" {
  tab = open_blank_tab()
  tab.store(
    :local,
    progress_key,
    `{"records":{"hand":{"found":["bed"]},"idea":{"letters_hinted":{"ache":2}}},"last_played":"idea"}`,
  )
  tab.visit("/")
  expect starting_word(tab) == "IDEA"
  type_letters(tab, "bee")
  reopened = crash_and_reopen(tab)
  expect found(reopened) == ["BEE"] and reopened.count(css(".hint .glyph")) == 2
  expect found(open_tab("/?word=hand")) == ["BED"]
}

// No shorter word is found on the way to these, and neither twin is the one that's hinted at.
table Start | short_word: Text | twin: Text {
  hand      | "BED"            | "GOAD"
  idea      | "BEE"            | "EACH"
}

type Step = find_short_word | find_twin | hint | follow_link | reload | switch_tabs | crash
data Earned { words: Set<Text> = Set(), hints: Int = 0 }

test "whatever two tabs do, each shows just the finds and hints of its puzzle" {
  set_time_limit(120s)
  var rng = random.new(each(0..4)), steps = Step.all.flat_map(step => List.filled(3, step))
  rng.shuffle(edit steps)
  var tabs = [open_tab("/?word=hand"), open_tab("/?word=hand")], starts = [Start.hand, :hand]
  var model = [Earned {}, Earned {}]
  for step in steps + [:crash] {
    (tab, start) = (tabs[0], starts[0])
    match step {
      :find_short_word | :find_twin => {
        word = if step == :find_twin { start.twin } else { start.short_word }
        type_letters(tab, word)
        tab.press("enter")
        model[Int(start)].words.add(word)
      }
      :hint => {
        tab.press("?")
        model[Int(start)].hints += 1
      }
      :follow_link => {
        starts[0] = if start == :hand { :idea } else { :hand }
        tab.visit("/?word={starts[0].name}")
      }
      :reload => tab.reload()
      :switch_tabs => {
        tabs.reverse()
        starts.reverse()
      }
      :crash => {
        tabs[1].close()
        tabs = [crash_and_reopen(tab), open_tab("/?word={starts[1].name}")]
      }
    }

    for i, shown in tabs {
      earned = model[Int(starts[i])]
      expect Set.of(found(shown)) == earned.words
      expect shown.count(css(".hint .glyph")) == earned.hints
      expect shown.is_visible("Next puzzle") == earned.words.has(starts[i].twin)
    }
  }
}

test "Surprise me leaves a puzzle's finds, star and hints as they were" {
  tab = open_tab("/")
  type_letters(tab, "goad")
  for control in ["Hint for a 3-letter word", "Choose a word", "Surprise me", "Choose a word"] {
    tab.click(control)
  }

  tab.click(css(".choice", showing: "HAND"))
  for _ in 0..2 {
    expect starting_word(tab) == "HAND" and found(tab) == ["GOAD"]
    expect tab.is_visible("★ Solved! You used all 8 columns.")
    expect tab.count(css(".tally:nth-of-type(2) .hint .glyph")) == 1
    tab.reload()
  }
}

// The names of the buttons and switches that Tab stops at.
fn buttons_in_reach(tab: BrowserTab) -> Set<Text> {
  var names = Set<Text>()
  for _ in 0..tab.count(css("button:not([tabindex='-1']), [role=switch]")) {
    tab.press("tab")
    if tab.count(css("button:focus, [role=switch]:focus")) == 1 {
      names.add(tab.name_of(css(":focus")))
    }
  }

  names
}

fn open_hand_with_a_letter(tab: BrowserTab, dialog: Str?) {
  tab.visit("/?word=hand")
  if tab.is_checked("Practice") { tab.click("Practice") }
  tab.press("b")
  if dialog is some(opener) { tab.click(opener) }
}

// This names only the buttons that open a dialog, so it covers one that's added later.
test "no button or key takes away a find, a hint or a star, in this puzzle or another" {
  set_time_limit(480s)
  dialog: Str? = each(none, "How to play", "Choose a word")
  tab = open_blank_tab()

  // Each has a twin, and the word that ? hints at first.
  earned = [("idea", "each", "ache"), ("voyage", "uphold", "uphold"), ("hand", "goad", "bend")]
  for (start, twin, _) in earned {
    tab.visit("/?word={start}")
    type_letters(tab, "?{twin}")
  }

  open_hand_with_a_letter(tab, dialog)
  buttons = buttons_in_reach(tab)
  expect not buttons.is_empty()
  for button in buttons {
    open_hand_with_a_letter(tab, dialog)
    tab.click(button)
    press_keys(tab, "escape e backspace ? enter")
    stored = saved_progress(tab)
    for (start, twin, hinted) in earned {
      kept = stored.record_for(spelled(start))
      expect kept.found.has(twin) and kept.letters_hinted.has(hinted)
      expect stored.has_solved(spelled(start))
    }
  }
}

test "a six-letter twin solves its puzzle and no other, for good" {
  tab = open_tab("/?word=voyage")
  type_letters(tab, "uphold")
  for _ in 0..2 {
    expect tab.texts(css(".twins .count")) == ["1 of 1"] and tab.is_visible("Next puzzle")
    tab.reload()
  }

  tab.click("Choose a word")
  expect tab.texts(css(".choice.solved")) == ["VOYAGE ★ Solved"]
}

type Way = keys | chart | clicks | drag | swap | erase

// Spells the word on an empty board, in such a way that this kind of move is the last.
fn spell(tab: BrowserTab, start: Word, word: Word, way: Way) {
  var plan = Board(start)
  for letter in word.letters { plan.write(letter) }
  columns = plan.slots.filter_map(piece => piece).map(piece => Int(piece) + 1)
  last = columns.size - 1
  match way {
    :keys => type_letters(tab, word.text())
    :chart => for letter in word.letters { tab.click(css("#letter-{Int(letter)}")) }
    :clicks => click_columns(tab, columns)
    :drag => {
      click_columns(tab, columns[..last])
      tab.drag(css("#piece-{columns[last] - 1}"), css("#slot-{last}"))
    }
    :swap => {
      click_columns(tab, columns[..last - 1] + [columns[last], columns[last - 1]])
      tab.click("Swap the halves of cell {word.letters.size}")
    }
    :erase => {
      // A twin leaves no column to erase, so it's only clicked.
      spare =
        List.filled_by(plan.slots.size, i => i + 1).first_where(column => not columns.has(column))
      if spare is some(column) {
        tab.drag(css("#piece-{column - 1}"), css("#slot-{plan.slots.size - 1}"))
      }

      click_columns(tab, columns)
      if spare is not none { tab.press("backspace") }
    }
  }
}

test "an answer under any heading is saved under its puzzle, whichever move finishes it" {
  set_time_limit(120s)
  (tab, way) = (open_blank_tab(), each(Way.all))
  list = dictionary.load()
  starts: Str = if way == :keys { "bet hand beach voyage" } else { "voyage" }
  for text in starts.words() {
    tab.visit("/?word={text}")
    playing = Puzzle(spelled(text), list)
    for group in playing.groups() {
      word = playing.words_in(group)[0]
      spell(tab, playing.start, word, way)
      expect tab.texts(css(".found.current")) == [word.capitals()]
      stored = saved_progress(tab)
      expect Set.of(stored.record_for(playing.start).found)
        == Set.of(found(tab).map(shown => shown.lower_ascii()))
      tab.press("escape")
    }
  }
}

// Practice in the ticket's words. It shares only the alphabet and the word list with the game.
data Model { start: Word, slots: List<Int?>, unread: Set<Int> = Set(), is_on: Bool = true }

fn Model.letter_in(self, cell: Int) -> Letter? {
  columns = @start.columns()
  (left, right) = (columns[(try @slots[2 * cell]) - 1], columns[(try @slots[2 * cell + 1]) - 1])
  Letter.all.first_where(letter => letter.left == left and letter.right == right)
}

fn Model.place(edit self, column: Int?, slot: Int) {
  @slots[slot] = column
  _ = @unread.swap_remove(slot / 2)
  if @is_on and @letter_in(slot / 2) is not none { @unread.add(slot / 2) }
}

// What's printed under each cell, with a space for an empty one.
fn Model.printed(self) -> Text {
  List
    .filled_by(@slots.size / 2, cell => match (@slots[2 * cell], @slots[2 * cell + 1]) {
      (none, none) => " "
      (some(_), some(_)) if @unread.has(cell) => "_"
      (some(_), some(_)) => @letter_in(cell)?.capital() else "?"
      else => "½"
    })
    .join("")
}

type Move =
  | click(column: Int)
  | drag(column: Int, slot: Int)
  | swap(cell: Int)
  | name
  | clear
  | turn

fn Model.make(edit self, move: Move) {
  match move {
    :click(column) => if @slots.find_where(held => held == column) is some(was) {
      @place(none, was)
    } else if @slots.find_where(held => held is none) is some(gap) {
      @place(column, gap)
    }
    :drag(column, slot) => {
      if @slots.find_where(held => held == column) is some(was) { @place(copy @slots[slot], was) }
      @place(column, slot)
    }
    :swap(cell) => {
      left = copy @slots[2 * cell]
      @place(copy @slots[2 * cell + 1], 2 * cell)
      @place(left, 2 * cell + 1)
    }
    :name => if @printed().replace("½", "h").find('_') is some(cell) {
      _ = @unread.swap_remove(cell)
    }
    :clear => for slot in 0..@slots.size { @place(none, slot) }
    :turn => {
      @is_on = not @is_on
      @unread = Set()
    }
  }
}

fn replay(start: Word, moves: [Move]) -> Model {
  var model = Model { start, slots: List.filled(8, none) }
  for move in moves { model.make(move) }
  model
}

// Undo is as if the latest step hadn't been made. A move is a step if the board would now be
// different without it and the moves after it, with the switch turned just as it was.
fn without_latest_step(start: Word, moves: [Move]) -> List<Move>? {
  for kept in reverse 0..moves.size {
    fewer = moves[..kept].map(move => move) + moves[kept..].filter(move => move == :turn)
    if replay(start, fewer) != replay(start, moves) { return fewer }
  }

  none
}

test "random practice and Undo show, ask for and count just what the tickets say" {
  set_time_limit(360s)
  var rng = random.new(each(0..3))
  (tab, start) = (open_in_practice("hand"), spelled("hand"))
  answers = Puzzle(start, dictionary.load()).answers.map(answer => answer.word.capitals())
  var finds = Set<Text>()

  // It begins with BED unread, since random moves seldom spell a word.
  var moves = bed.map(column => Move.click(column))
  click_columns(tab, bed)
  var model = replay(start, moves)
  for _ in 0..60 {
    (column, slot) = (1 + Int(rng.below(8)), Int(rng.below(8)))
    match rng.below(15) {
      0 | 1 => {
        click_columns(tab, [column])
        moves.push(:click(column))
      }
      2 => if model.slots[slot] != column {
        tab.drag(css("#piece-{column - 1}"), css("#slot-{slot}"))
        moves.push(:drag(column, slot))
      }
      3 | 4 => if model.slots[slot] is not none {
        tab.click("Swap the halves of cell {slot / 2 + 1}")
        moves.push(:swap(slot / 2))
      }
      5 => {
        tab.click("Practice")
        moves.push(:turn)
      }
      6 => {
        tab.click("Clear")
        moves.push(:clear)
      }
      7..=10 => {
        tab.press("ctrl+z")
        fewer = without_latest_step(start, moves)
        expect remark(tab).starts_with(if fewer is none { nothing_to_undo } else { "Undone. " })
        if fewer is some(kept) { moves = copy kept }
        expect columns_placed(tab) == replay(start, moves).slots.map(held => held else 0)
      }
      else => if model.is_on {
        tab.press(Letter.all[rng.below(10)].name)
        moves.push(:name)
      }
    }

    model = replay(start, moves)
    printed = model.printed()
    is_answer = answers.has(printed.trim())
    if is_answer { finds.add(printed.trim()) }
    expect made(tab) == printed.replace(" ", "") and Set.of(found(tab)) == finds
    expect is_glowing(tab) == is_answer
    if printed.replace("½", "h").find('_') is some(cell) {
      asked = model.letter_in(cell) else panic("an unread cell isn't a letter")
      dots = asked.cell().dots().map(dot => "{dot}").join("-")
      expect remark(tab).contains("Cell {cell + 1} has dot")
      expect remark(tab).ends_with(" {dots}. Which letter is it?")
    }
  }
}

// Everything that's shown or read out, but for the columns themselves and the numbers of dots.
fn all_but_dots(tab: BrowserTab) -> Text {
  tab.click(css(".remark"))
  tab.screen()
    .lines()
    .filter(line => not line.contains("[Cell 1, left"))
    .map(line => line.bytes.filter(byte => not byte.is_digit() and byte != '-').utf8_lossy())
    .join("\n")
}

// This names no part of the page, so it covers one that's added later.
test "apart from their dots, unread cells look and sound the same, whatever they spell" {
  tab = open_in_practice("hand")
  click_columns(tab, bend)
  type_letters(tab, "bend")
  var screens = Set<Text>()

  // These are BEND, which has been found, the twin BIND, and BEDN, which is no word.
  for columns in [[1, 4, 3, 2, 5, 6, 7, 8], [1, 4, 2, 3, 5, 6, 7, 8], [6, 4, 3, 2, 7, 8, 5, 1]] {
    tab.press("escape")
    click_columns(tab, columns)
    expect made(tab) == "____" and not is_glowing(tab)
    screens.add(all_but_dots(tab))
  }

  expect screens.size == 1
}
