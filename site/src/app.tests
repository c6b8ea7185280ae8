import test_tabs { css, open_tab, role }
import ./helpers {
  bed, bend, click_columns, crash_and_reopen, found, is_glowing, made, open_in_practice,
  open_with_touch, remark, type_letters,
}

test "the page opens on HAND" with test_tabs {
  tab = open_tab("/")
  expect tab.texts(css(".start b")) == ["H", "A", "N", "D"]
  expect tab.texts(css(".start small")) == ["dots 1-2-5", "dot 1", "dots 1-3-4-5", "dots 1-4-5"]
}

test "the longest puzzle and both dialogs fit a small phone" with test_tabs {
  tab = open_tab("/?word=cowboy")
  tab.resize(340, 700)
  type_letters(tab, "embryo")
  expect not tab.overflows_horizontally(css("html"))
  for button in ["How to play", "Choose a word"] {
    tab.click(button)
    expect not tab.overflows_horizontally(css("dialog"))
    tab.click("Close")
  }
}

test "random use doesn't break the page" with test_tabs {
  set_time_limit(120s)
  open_tab("/").run_random_steps(120)
}

test "Practice is off at first, covers every puzzle, and is remembered either way" with test_tabs {
  var tab = open_tab("/")
  expect not tab.is_checked(role(:switch, "Practice"))
  for (is_on, ending) in [(true, "make a letter."), (false, "make a letter, or just type.")] {
    tab.click("Practice")
    expect remark(tab).ends_with(ending)
    tab.click("Choose a word")
    tab.click("Surprise me")
    expect tab.is_checked("Practice") == is_on and remark(tab).ends_with(ending)
    tab = crash_and_reopen(tab)
    expect tab.is_checked("Practice") == is_on and remark(tab).ends_with(ending)
  }
}

test "a twin that's unread doesn't count until Practice is turned off" with test_tabs {
  tab = open_in_practice("hand")
  click_columns(tab, bend)
  expect made(tab) == "____" and remark(tab) == "Cell 1 has dots 1-2. Which letter is it?"
  expect tab.texts(css(".made small")) == ["dots 1-2", "dots 1-5", "dots 1-3-4-5", "dots 1-4-5"]
  expect tab.texts(css(".twins .count")) == ["0 of 4"] and not is_glowing(tab)
  expect not tab.is_visible("Next puzzle")
  for _ in 0..2 {
    tab.click("Practice")
    expect made(tab) == "BEND" and found(tab) == ["BEND"] and is_glowing(tab)
    expect tab.is_visible("★ Solved! You used all 8 columns.")
  }
}

test "a word that was found before isn't highlighted while it's unread" with test_tabs {
  tab = open_tab("/")
  type_letters(tab, "bed")
  tab.click("Practice")
  expect made(tab) == "BED" and is_glowing(tab)
  click_columns(tab, [4, 4])
  expect made(tab) == "_ED" and found(tab) == ["BED"] and not is_glowing(tab)
}

test "another tab follows the switch, and counts the word on its own board" with test_tabs {
  other = open_tab("/?word=hand")
  tab = open_in_practice("idea")
  click_columns(other, bed)
  expect other.is_checked("Practice") and made(other) == "___"
  tab.click("Practice")
  expect not other.is_checked("Practice") and made(other) == "BED" and found(other) == ["BED"]
}

test "practice can be played by touch on a small phone, and its switch adds no row" with test_tabs {
  set_time_limit(120s)
  tab = open_with_touch(address: "/?word=cowboy", width: each(340, 390, 490), height: 700)
  tab.tap("Practice")
  for piece in 0..12 { tab.tap(css("#piece-{piece}")) }
  tab.tap("C, no marks")
  expect made(tab) == "C_____" and not tab.overflows_horizontally(css("html"))
  (title, last) = (tab.bounding_box(css("hgroup")), tab.bounding_box("Choose a word"))
  expect last.y < title.y + title.height + last.height / 2
}

test "the Practice switch is level with the buttons beside it" with test_tabs {
  tab = open_tab("/")
  for width in [340, 390, 800, 1280, 1920] {
    tab.resize(width, 800)
    (switch, button) = (tab.bounding_box("Practice"), tab.bounding_box("How to play"))
    expect (switch.y + switch.height / 2 - button.y - button.height / 2).abs() < 1.0
  }
}

test "the board's four buttons show whole on a phone, and a twin adds no row" with test_tabs {
  set_time_limit(120s)
  tab = if each(false, true) { open_with_touch(width: 1280) } else { open_tab("/") }
  type_letters(tab, "bend")
  for width in [340, 390, 450, 480, 500] {
    tab.resize(width, 800)
    panel = tab.bounding_box(css("#board"))
    boxes = ["Erase", "Clear", "Undo", "Next puzzle"].map(button => tab.bounding_box(button))
    for box in boxes {
      expect panel.x <= box.x and box.x + box.width <= panel.x + panel.width and box.y == boxes[0].y
      expect boxes.count(other => other.overlaps(box)) == 1
    }

    expect not tab.overflows_horizontally(css("html"))
  }
}
