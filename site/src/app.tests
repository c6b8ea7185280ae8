import test_tabs { css, open_tab }
import ./helpers { click_columns, made, open_with_touch, remark, starting_word, type_letters }

test "the page opens on HAND" with test_tabs {
  tab = open_tab("/")
  expect tab.texts(css(".start b")) == ["H", "A", "N", "D"]
  expect tab.texts(css(".start small")) == ["dots 1-2-5", "dot 1", "dots 1-3-4-5", "dots 1-4-5"]
}

test "README.md's first puzzle plays as shown" with test_tabs {
  tab = open_tab("/")
  click_columns(tab, [1, 4])
  expect made(tab) == "B"
  click_columns(tab, [3, 2, 7, 8])
  expect remark(tab) == "Found BED! Build on it, or clear the board for another."
  tab.press("backspace")
  if each(false, true) { type_letters(tab, "nd") } else { click_columns(tab, [5, 6, 7, 8]) }
  expect remark(tab) == "BEND uses every column of HAND. It’s a twin!"
  tab.click("Next puzzle")
  expect starting_word(tab) == "IDEA"
}

test "the longest puzzle and both dialogs fit a small phone" with test_tabs {
  tab = open_tab("/?word=cowboy")
  tab.resize(340, 700)
  type_letters(tab, "embryo")
  expect not tab.overflows_horizontally(css("html"))
  for button in ["How to play", "Choose a word"] {
    tab.click(button)
    expect not tab.overflows_horizontally(css("dialog"))
    tab.click("Close")
  }
}

test "random use doesn't break the page" with test_tabs {
  set_time_limit(120s)
  open_tab("/").run_random_steps(120)
}

test "the board's four buttons show whole on a phone, and a twin adds no row" with test_tabs {
  set_time_limit(120s)
  tab = if each(false, true) { open_with_touch(width: 1280) } else { open_tab("/") }
  type_letters(tab, "bend")
  for width in [340, 390, 450, 480, 500] {
    tab.resize(width, 800)
    panel = tab.bounding_box(css("#board"))
    boxes = ["Erase", "Clear", "Undo", "Next puzzle"].map(button => tab.bounding_box(button))
    for box in boxes {
      expect panel.x <= box.x and box.x + box.width <= panel.x + panel.width and box.y == boxes[0].y
      expect boxes.count(other => other.overlaps(box)) == 1
    }

    expect not tab.overflows_horizontally(css("html"))
  }
}
