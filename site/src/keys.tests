import test_tabs { BrowserTab, css, open_tab, wait }
import ./helpers {
  click_columns, columns_placed, found, hold, made, nothing_to_undo, press_keys, remark,
  starting_word, tooltip, type_letters,
}

with test_tabs

test "words can be typed, erased and cleared" {
  tab = open_tab("/")
  type_letters(tab, "Bind")
  expect found(tab) == ["BIND", "BIN"]
  tab.press("backspace")
  expect made(tab) == "BIN"
  tab.press("escape")
  expect made(tab) == ""
  tab.press("backspace")
  expect found(tab) == ["BIND", "BIN"]
}

test "one Escape hides the focused column's tooltip and clears the board" {
  tab = open_tab("/")
  press_keys(tab, "right space right space right")
  wait(1s)
  expect made(tab) == "H" and tooltip(tab) == "top dot (dot 1)"
  tab.press("escape")
  expect made(tab) == "" and tooltip(tab) == ""
  expect tab.is_focused(css("#piece-2"))
}

test "one Escape hides a tooltip under the pointer and clears the board, in a later puzzle too" {
  tab = open_tab("/?word=bet")
  tab.click("Choose a word")
  tab.click("HAND")
  for (target, tip) in [
    ("#piece-2", "top dot (dot 1)"),
    ("#slot-1", "middle dot (dot 5)"),
    (".swap", "Swap halves"),
  ] {
    type_letters(tab, "h")
    tab.hover(css(target))
    wait(1s)
    expect made(tab) == "H" and tooltip(tab) == tip
    tab.press("escape")
    expect made(tab) == "" and tooltip(tab) == ""
  }
}

test "an Escape that closes a dialog leaves the board alone, however long it's held" {
  tab = open_tab("/")
  press_keys(tab, "right space right space right")
  wait(1s)
  tab.press("/")
  wait(1s)
  expect tab.count(css("dialog")) == 1
  tab.key_down("escape")
  wait(1s)
  tab.key_repeat("escape")
  tab.key_repeat("escape")
  tab.key_up("escape")
  expect tab.count(css("dialog")) == 0 and made(tab) == "H"
  tab.press("escape")
  expect made(tab) == ""
}

test "Escape with another key held leaves the board alone" {
  tab = open_tab("/")
  press_keys(tab, "h shift+escape ctrl+escape alt+escape meta+escape")
  expect made(tab) == "H"
}

test "Enter after typing clears the board, and doesn't press the last button used" {
  tab = open_tab("/")
  click_columns(tab, [1, 4])
  type_letters(tab, "ed")
  tab.press("enter")
  expect made(tab) == "" and found(tab) == ["BED"]
}

test "the browser's own shortcuts write nothing" {
  tab = open_tab("/")
  tab.press("ctrl+f")
  tab.press("alt+d")
  tab.press("meta+c")
  expect made(tab) == ""
}

test "an arrow with Ctrl, Alt or Meta is left to the browser" {
  tab = open_tab("/")
  press_keys(tab, "right right ctrl+right alt+right meta+right")
  expect tab.is_focused(css("#piece-1"))
}

test "a letter that's held down is written once" {
  tab = open_tab("/")
  tab.key_down("d")
  tab.key_repeat("d")
  tab.key_up("d")
  expect made(tab) == "D"
  tab.press("d")
  expect made(tab) == "DD"
}

test "a long press of the hint key shows one letter, and not the whole twin" {
  tab = open_tab("/")
  hold(tab, "?")
  expect remark(tab) == "Hint: a twin begins with dots 1-2."
}

// This tries the characters that do nothing too, so it covers a shortcut that's added later.
test "a long press of a character does just what a brief one does" {
  set_time_limit(120s)
  characters = each("abcdefghijklm", "nopqrstuvwxyz", "0123456789", "!,.;:=-?/")
  (brief, long) = (open_tab("/"), open_tab("/", browser: "other"))
  for character in characters.chars {
    brief.press("{character}")
    hold(long, "{character}")
    expect long.screen() == brief.screen()
    for tab in [brief, long] { tab.press("escape") }
  }
}

test "a twin can be made with the arrows and Space alone" {
  tab = open_tab("/")
  tab.focus(css("#piece-0"))
  press_keys(tab, "space right right right space left space left space")
  expect made(tab) == "BE"
  press_keys(tab, "end left left left space right space right enter right enter")
  expect found(tab) == ["BEND"]
  press_keys(tab, "down right space")
  expect made(tab) == "½END" and tab.is_focused(css("#slot-0"))
  tab.press("up")
  expect tab.is_focused(css("#piece-0"))
}

test "each row of columns is one stop for Tab" {
  tab = open_tab("/")
  click_columns(tab, [3])
  tab.press("tab")
  expect tab.is_focused(css("#slot-0"))
  tab.press("shift+tab")
  expect tab.is_focused(css("#piece-2"))
}

test "an arrow goes to the columns from anywhere" {
  tab = open_tab("/")
  tab.press("right")
  expect tab.is_focused(css("#piece-0"))
}

test "there are keys for a hint and for choosing a word" {
  tab = open_tab("/")
  tab.press("?")
  expect tab.is_visible("Hint: a twin begins with dots 1-2.")
  tab.press("/")
  expect tab.is_visible("Your own word")
}

// Goes to a control as a person without a pointer has to, so it fails if Tab skips that control.
fn tab_to(tab: BrowserTab, label: Str) {
  for _ in 0..60 {
    if tab.is_focused(label) { break }
    tab.press("tab")
  }

  expect tab.is_focused(label)
}

fn use_by_key(tab: BrowserTab, label: Str, key: Str) {
  tab_to(tab, label)
  tab.press(key)
}

test "keys alone swap a cell's halves, and the focus stays to swap them back" {
  (tab, key) = (open_tab("/"), each("space", "enter"))
  type_letters(tab, "den")
  use_by_key(tab, "Swap the halves of cell 2", key)
  expect made(tab) == "DIN" and found(tab) == ["DEN", "DIN"]
  tab.press(key)
  expect made(tab) == "DEN"
}

test "keys alone pick from the shelf, and play goes on" {
  (tab, key) = (open_tab("/"), each("space", "enter"))
  press_keys(tab, "right space /")
  use_by_key(tab, "VOYAGE", key)
  expect starting_word(tab) == "VOYAGE" and made(tab) == "" and tab.count(css("dialog")) == 0
  press_keys(tab, "right space right space o")
  expect made(tab) == "VO"
}

test "keys alone cut a word of your own, or a surprise" {
  tab = open_tab("/")
  use_by_key(tab, "Choose a word", "enter")
  tab_to(tab, "Your own word")
  press_keys(tab, "l i m e enter")
  expect starting_word(tab) == "LIME" and made(tab) == "" and tab.is_focused("Choose a word")
  tab.press("space")
  use_by_key(tab, "Surprise me", "enter")
  expect starting_word(tab) != "LIME" and tab.count(css("dialog")) == 0
}

type Opening = slash | held_slash | click | tap | space | enter

test "the chooser opens in an empty field just when it's opened by /, whatever came before" {
  set_time_limit(120s)
  (tab, earlier) = (open_tab("/"), each(Opening.slash, :click))
  type_letters(tab, "be")
  for opening in Opening.all.flat_map(later => [earlier, later]) {
    match opening {
      :slash => tab.press("/")
      :held_slash => hold(tab, "/")
      :click => tab.click("Choose a word")
      :tap => tab.tap("Choose a word")
      :space | :enter => tab.press_in("Choose a word", opening.name)
    }

    expect tab.is_focused(if opening is :slash | :held_slash { "Your own word" } else { "Close" })
    expect tab.value("Your own word") == ""
    tab.type("Your own word", "zzz")
    tab.press("escape")
    expect tab.count(css("dialog")) == 0 and made(tab) == "BE"
  }
}

test "keys alone ask for a shorter word's hint, and a bonus word's" {
  (tab, key) = (open_tab("/"), each("space", "enter"))
  use_by_key(tab, "Hint for a 3-letter word", key)
  expect remark(tab) == "Hint: a 3-letter word begins with dot 1."
  tab.press(key)
  expect remark(tab) == "Hint: a 3-letter word begins with dot 1, then dots 1-2-4-5."  // AGE
  use_by_key(tab, "Hint for a bonus word", key)
  expect remark(tab) == "Hint: a bonus word begins with dot 1."
  expect [1, 2, 3].map(nth => tab.count(css(".tally:nth-of-type({nth}) .hint .glyph"))) == [0, 2, 1]
}

test "keys alone go to the next puzzle, and play goes on" {
  (tab, key) = (open_tab("/"), each("space", "enter"))
  type_letters(tab, "bend")
  use_by_key(tab, "Next puzzle", key)
  expect starting_word(tab) == "IDEA" and made(tab) == "" and tab.is_focused(css("#board"))
  type_letters(tab, "each")
  expect remark(tab) == "EACH uses every column of IDEA. It’s a twin!"
}

test "keys alone work the chart, Erase, Clear, Undo and the help" {
  (tab, key) = (open_tab("/"), each("space", "enter"))
  tab_to(tab, "A, dot 1")
  press_keys(tab, "right {key} right right right {key} left {key}")
  expect made(tab) == "BED"
  press_keys(tab, "shift+tab shift+tab shift+tab {key}")
  expect made(tab) == "BE" and tab.is_focused("Erase")
  use_by_key(tab, "Clear", key)
  expect made(tab) == ""
  use_by_key(tab, "Undo", key)
  expect made(tab) == "BE"
  use_by_key(tab, "How to play", key)
  expect tab.count(css("dialog")) == 1
  use_by_key(tab, "Close", key)
  expect tab.count(css("dialog")) == 0 and tab.is_focused("How to play")
}

// This names no control, so it covers one that's added later.
test "Tab and the arrows reach every control on the page" {
  tab = open_tab("/")
  type_letters(tab, "bend")
  var reached = Set<Text>()
  for _ in 0..40 {
    tab.press("tab")
    while tab.count(css(":focus")) == 1 and not reached.has(tab.name_of(css(":focus"))) {
      reached.add(tab.name_of(css(":focus")))
      if tab.count(css("[role=toolbar] :focus")) == 1 { tab.press("right") }
    }
  }

  expect reached.size == tab.count(css("button, input, select, a, [role=button]"))
}

test "Ctrl+Z brings back a board that was cleared twice, and leaves the focus alone" {
  tab = open_tab("/")
  click_columns(tab, [8, 4, 7, 2])
  press_keys(tab, "escape escape ctrl+z")
  expect made(tab) == "BE" and columns_placed(tab) == [8, 4, 7, 2, 0, 0, 0, 0]
  expect tab.is_focused(css("#piece-1"))
}

test "Cmd+Z passes over a refused letter, and ends its reminder" {
  tab = open_tab("/")
  type_letters(tab, "bse")
  expect made(tab) == "BE" and remark(tab).contains("S was left out")
  tab.press("meta+z")
  expect remark(tab) == "Undone. B so far. A word needs at least 3 letters."
  tab.press("meta+z")
  expect made(tab) == ""
}

test "Ctrl+Z in a dialog leaves the board alone, and another puzzle has nothing to undo" {
  tab = open_tab("/")
  for opener in ["How to play", "Choose a word"] {
    press_keys(tab, "escape b")
    tab.click(opener)
    press_keys(tab, "ctrl+z meta+z")
    tab.click(css("dialog h2"))
    press_keys(tab, "ctrl+z meta+z escape")
    expect made(tab) == "B"
  }

  press_keys(tab, "/ ctrl+z escape")
  expect made(tab) == "B" and tab.count(css("dialog")) == 0
  tab.click("Choose a word")
  tab.click("SAD")
  tab.click("Undo")
  expect starting_word(tab) == "SAD" and remark(tab) == nothing_to_undo
  type_letters(tab, "b")
  tab.back()
  tab.click("Undo")
  expect starting_word(tab) == "HAND" and made(tab) == "" and remark(tab) == nothing_to_undo
}

test "a long press undoes one step, and the keys for redo do nothing" {
  tab = open_tab("/")
  type_letters(tab, "bend")
  tab.key_down("control")
  hold(tab, "z")
  tab.key_up("control")
  expect made(tab) == "BEN"
  press_keys(tab, "ctrl+shift+z meta+shift+z ctrl+y")
  expect made(tab) == "BEN"
  tab.focus("Undo")
  hold(tab, "enter")
  expect made(tab) == "BE"
}

test "if Ctrl+Z empties the cell whose swap button has the focus, the board takes it" {
  tab = open_tab("/")
  type_letters(tab, "be")
  tab.click("Swap the halves of cell 2")
  tab.press("ctrl+z")
  expect made(tab) == "BE" and tab.is_focused("Swap the halves of cell 2")
  tab.press("ctrl+z")
  expect made(tab) == "B" and tab.is_focused(css("#board"))
}
