import random
import test_tabs { BrowserTab, css, open_tab, wait }
import ./braille { Letter }
import ./helpers {
  bend, click_columns, made, marks_drawn, open_in_practice, press_keys, remark, type_letters,
}

with test_tabs

test "a double click or tap on the chart names one cell, and costs the next letter nothing" {
  set_time_limit(120s)
  tab = open_in_practice("hand")
  click_columns(tab, [3, 2])
  type_letters(tab, "e")
  tab.click("Clear")
  click_columns(tab, [1, 4, 3, 2])
  if each(false, true) {
    for _ in 0..2 { tab.tap(css("#letter-1")) }
  } else {
    tab.double_click(css("#letter-1"))
  }

  expect remark(tab) == "Right, cell 1 is B. Cell 2 has dots 1-5. Which letter is it?"
  expect marks_drawn(tab) == "BE"
}

test "a doubled letter takes a pause in practice, but two letters don't, nor does ordinary play" {
  set_time_limit(120s)
  tab = open_in_practice("hand")
  click_columns(tab, [7, 8, 3, 6])
  tab.double_click(css("#letter-3"))
  expect made(tab) == "D_"
  wait(1s)
  tab.click(css("#letter-3"))
  expect made(tab) == "DD"

  tab.click("Clear")
  click_columns(tab, [7, 8, 3, 2])
  tab.tap(css("#letter-3"))
  wait(100ms)
  tab.tap(css("#letter-4"))
  expect made(tab) == "DE"

  for control in ["Practice", "Clear"] { tab.click(control) }
  tab.double_click(css("#letter-3"))
  expect made(tab) == "DD"
}

type Burst = double_click | clicks | taps

// Presses the spot where the key was at first, as a hand does even if the page moves under it.
fn press_quickly(tab: BrowserTab, letter: Letter, burst: Burst, count: Int) {
  (key, page) = (tab.bounding_box(css("#letter-{Int(letter)}")), tab.bounding_box(css(".page")))
  (x, y) = (key.x + key.width / 2 - page.x, key.y + 8.0 - page.y)
  tab.point_at(css(".page"), x, y)
  if burst == :double_click { return tab.double_click(css(".page")) }
  for _ in 0..count {
    if burst == :taps {
      tab.finger_down(css(".page"), x, y)
      tab.finger_up()
    } else {
      tab.pointer_down()
      tab.pointer_up()
    }

    wait(200ms)
  }
}

// 160 pixels is a small phone with its text doubled, where a longer sentence moves the chart.
test "any quick run of presses on a letter does just what typing it once does" {
  set_time_limit(480s)
  (burst, width) = (each(Burst.all), each(160, 1280))
  var rng = random.new(Int(burst) + width)
  (pressed, typed) = (open_tab("/"), open_tab("/", browser: "other"))
  for tab in [pressed, typed] {
    tab.resize(width, 1600)
    tab.click("Practice")
    click_columns(tab, bend)
    tab.click(css("h1"))  // This puts away the last column's tooltip.
  }

  // The board is BEND. The last letter has no cell to name.
  for letter in [Letter.b, :l, :n, :d, :a] {
    press_quickly(pressed, letter, burst, 2 + rng.below(3))
    typed.press(letter.name)
    expect pressed.screen() == typed.screen()
    wait(1s)  // The next letter may have moved to this spot, where a press now would be extra.
  }

  for tab in [pressed, typed] { tab.press("ctrl+z") }
  expect made(pressed) == "BEN_" and pressed.screen() == typed.screen()
}

test "a letter counts again at once by key, or after another letter or a move" {
  set_time_limit(120s)
  tab = open_in_practice("hand")
  (d, e) = (css("#letter-3"), css("#letter-4"))
  click_columns(tab, [7, 8, 3, 6, 1, 4])
  for key in [d, e, d] { tab.click(key) }
  expect made(tab) == "DDB"
  tab.press("ctrl+z")
  tab.click(d)
  expect made(tab) == "DDB"
  for key in ["d", "space", "enter"] {
    press_keys(tab, "ctrl+z ctrl+z ctrl+z")
    tab.click(d)
    press_keys(tab, "{key} {key}")
    expect made(tab) == "DDB"
  }
}
