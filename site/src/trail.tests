import test_tabs { css, open_tab }
import ./helpers {
  click_columns, columns_placed, found, is_glowing, made, nothing_to_undo, press_keys, remark,
  spelled, type_letters,
}

fn trail_in(start: Str, is_practice: Bool) -> Trail {
  Trail(Board(spelled(start), is_practice: is_practice))
}

fn Trail.play(edit self, move: fn(edit Board)) {
  var next = @board
  move(edit next)
  @move_to(next)
}

test "two columns with the same dots go back to their own places" {
  var trail = trail_in("hand", each(false, true))
  trail.play(board => board.put(2, 0))
  trail.play(board => board.put(6, 1))
  trail.play(board => board.swap_halves(0))
  for places in [(some(0), some(1)), (some(0), none), (none, none)] {
    expect trail.undo() and (trail.board.slot_of(2), trail.board.slot_of(6)) == places
  }

  expect not trail.undo()
}

test "clearing a board that was emptied by hand is no step, in practice either" {
  is_practice = each(false, true)
  var trail = trail_in("hand", is_practice)
  trail.play(board => board.put(0, 0))
  trail.play(board => board.take_out(0))
  trail.move_to(Board(spelled("hand"), is_practice: is_practice))
  expect trail.undo() and trail.board.slot_of(0) == 0
  expect trail.undo() and not trail.undo()
}

test "a name is a step until the switch shows every letter" {
  var trail = trail_in("hand", true)
  for slot, piece in [0, 3, 2] { trail.play(board => board.put(piece, slot)) }
  trail.play(board => { _ = board.name_first_unread() })
  var switched = copy trail
  expect trail.undo() and trail.board.read(0) is :unread(_) and trail.board.read(1) == :half
  for is_on in [false, true] { switched.set_practice(is_on) }
  expect switched.undo() and switched.board.readings() == [:letter(:b), :empty, :empty, :empty]
  expect switched.board.is_practice
}

test "thousands of steps can all be undone" {
  var trail = trail_in("cowboy", false)
  for step in 0..3000 { trail.play(board => board.put(0, step % 12)) }
  for step in reverse 0..3000 { expect trail.board.slot_of(0) == step % 12 and trail.undo() }
  expect trail.board.is_empty() and not trail.undo()
}

test "each Undo goes one step further back, until there's nothing to undo" with test_tabs {
  tab = open_tab("/")
  click_columns(tab, [1, 4, 3])
  tab.click("Undo")
  expect columns_placed(tab) == [1, 4, 0, 0, 0, 0, 0, 0]
  expect remark(tab) == "Undone. B so far. A word needs at least 3 letters."
  for _ in 0..2 { tab.click("Undo") }
  expect made(tab) == "" and remark(tab).starts_with("Undone. HAND is cut into 8 columns.")
  tab.click("Undo")
  expect made(tab) == "" and remark(tab) == nothing_to_undo
}

test "Undo brings back a column that a letter replaced, and an undone step is gone" with test_tabs {
  tab = open_tab("/")
  click_columns(tab, [1])
  type_letters(tab, "e")
  tab.click("Undo")
  expect columns_placed(tab) == [1, 0, 0, 0, 0, 0, 0, 0]
  click_columns(tab, [4])
  expect made(tab) == "B"
  for _ in 0..2 { tab.click("Undo") }
  expect made(tab) == "" and remark(tab).starts_with("Undone.")
  tab.click("Undo")
  expect remark(tab) == nothing_to_undo
}

test "a drag and a swap are a step each" with test_tabs {
  tab = open_tab("/")
  click_columns(tab, [1, 4, 3, 2])
  tab.drag(css("#piece-0"), css("#slot-3"))
  expect made(tab).ends_with("D")
  tab.click("Swap the halves of cell 2")
  expect made(tab).ends_with("F")
  tab.click("Undo")
  expect made(tab).ends_with("D") and columns_placed(tab) == [2, 4, 3, 1, 0, 0, 0, 0]
  tab.click("Undo")
  expect made(tab) == "BE" and columns_placed(tab) == [1, 4, 3, 2, 0, 0, 0, 0]
}

test "a reload leaves nothing to undo, but choosing the same puzzle can be undone" with test_tabs {
  tab = open_tab("/")
  type_letters(tab, "be")
  press_keys(tab, "/ z z z enter escape / h a n d enter")
  expect made(tab) == ""
  tab.click("Undo")
  expect made(tab) == "BE"
  tab.reload()
  tab.click("Undo")
  expect made(tab) == "" and remark(tab) == nothing_to_undo
}

test "Undo takes away no find, hint or star, and a word that comes back glows" with test_tabs {
  tab = open_tab("/")
  type_letters(tab, "bind?")
  tab.click("Undo")
  expect remark(tab) == "Undone. You’ve already found BIN." and is_glowing(tab)
  for _ in 0..4 { tab.click("Undo") }
  for _ in 0..2 {
    expect made(tab) == "" and found(tab) == ["BIND", "BIN"] and tab.is_visible("Next puzzle")
    expect tab.count(css(".hint .glyph")) == 1
    tab.reload()
  }
}

test "the page undoes more than 100 steps, one at a time" with test_tabs {
  set_time_limit(120s)
  tab = open_tab("/?word=cowboy")
  for _ in 0..30 { press_keys(tab, "b o backspace escape") }
  for _ in 0..30 {
    for shown in ["B", "BO", "B", ""] {
      tab.press("ctrl+z")
      expect made(tab) == shown
    }
  }

  tab.press("ctrl+z")
  expect remark(tab) == nothing_to_undo
}
