import test_tabs { css, open_tab }
import ./helpers { click_columns, made, open_in_practice, type_letters }

expect example_twin.is_twin_of(example_start) and example_board().word() == example_twin

test "keys pressed while the help is open leave the board alone" with test_tabs {
  tab = open_tab("/")
  type_letters(tab, "be")
  tab.click("How to play")
  expect tab.is_visible("COD and DIM are the same six columns.")
  type_letters(tab, "d")
  tab.press("escape")
  expect tab.count(css("dialog")) == 0 and made(tab) == "BE"
}

test "the help explains practice either way, and says what typing does now" with test_tabs {
  (tab, is_on) = (open_tab("/"), each(false, true))
  if is_on { tab.click("Practice") }
  tab.click("How to play")
  expect tab.texts(css(".practice strong")) == ["Read each cell.", "Earn marks."]
  expect tab.texts(css(".letters b")).join("") == "CODDIM"
  for typing in ["or type a letter", "Write a letter", "After typing"] {
    expect tab.has_text(css("dialog"), typing) == not is_on
  }

  expect tab.is_visible("Name an unread cell") == is_on
}

test "the help lists both keys for Undo, once" with test_tabs {
  tab = open_tab("/")
  tab.click("How to play")
  expect tab.count(css("dt", text: "Undo the last step")) == 1 and tab.is_visible("Ctrl+Z or Cmd+Z")
}

test "the help says that every try at a cell counts, and it does" with test_tabs {
  tab = open_in_practice("hand")
  click_columns(tab, [1, 4])
  type_letters(tab, "b")
  expect made(tab) == "B" and tab.is_visible("B, 1 mark")
  tab.click("Undo")
  expect made(tab) == "_"
  type_letters(tab, "l")
  expect made(tab) == "B" and tab.is_visible("B, no marks")
  tab.click("How to play")
  expect tab.has_text(
    css("dialog"),
    "unread cell. The cell then shows its letter. Undo hides it again, but every try counts. A word",
  )
  expect not tab.has_text(css("dialog"), "one try")
}
