import test_tabs { css, open_tab }
import ./helpers { made, type_letters }

expect example_twin.is_twin_of(example_start) and example_board().word() == example_twin

test "keys pressed while the help is open leave the board alone" with test_tabs {
  tab = open_tab("/")
  type_letters(tab, "be")
  tab.click("How to play")
  expect tab.is_visible("COD and DIM are the same six columns.")
  type_letters(tab, "d")
  tab.press("escape")
  expect tab.count(css("dialog")) == 0 and made(tab) == "BE"
}
