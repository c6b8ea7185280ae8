import test_tabs { css, open_tab, role, wait }
import ./helpers { click_columns, found, made, press_keys, tooltip, type_letters }

with test_tabs

test "columns pair up in the order that they're chosen" {
  tab = open_tab("/")
  click_columns(tab, [6, 4, 3, 2, 5])
  expect made(tab) == "BE½"
  expect tab.texts(css(".made small")) == ["dots 1-2", "dots 1-5"]
  tab.click("Clear")
  expect made(tab) == ""
}

test "a pair that isn't a letter shows its dots and a question mark" {
  tab = open_tab("/")
  click_columns(tab, [4, 3])
  expect made(tab) == "?" and tab.texts(css(".made small")) == ["dot 4"]
}

test "a column that's chosen again goes back, from either row" {
  tab = open_tab("/")
  click_columns(tab, [3, 3])
  expect made(tab) == ""
  click_columns(tab, [3, 2])
  tab.click("Cell 1, left: top dot (dot 1)")
  click_columns(tab, [5])
  expect made(tab) == "O"
  expect [1, 2, 4].filter(piece => tab.attribute(css("#piece-{piece}"), "aria-pressed") == "true")
    == [1, 4]
}

test "a column keeps its rows when it changes sides, and its dots are renumbered" {
  tab = open_tab("/")
  tab.click("Column 4: blank, no dots")
  tab.click("Column 1: top and middle dots (dots 1-2)")
  expect tab.is_visible("Cell 1, right: top and middle dots (dots 4-5)")
  expect tab.texts(css(".placed.right text")) == ["4", "5"]
  expect [20, 50, 80].map(y => tab.count(css(".placed .raised[cy='{y}']"))) == [1, 1, 0]
}

// SUBTLE has all eight kinds of column. Here is each of its columns as it's cut, and then on the
// other side of a cell.
const subtle: List<(Text, Text, Text)> = [
  ("middle and bottom dots", "dots 2-3", "dots 5-6"),
  ("top dot", "dot 4", "dot 1"),
  ("top and bottom dots", "dots 1-3", "dots 4-6"),
  ("bottom dot", "dot 6", "dot 3"),
  ("top and middle dots", "dots 1-2", "dots 4-5"),
  ("blank, no dots", "", ""),
  ("middle and bottom dots", "dots 2-3", "dots 5-6"),
  ("top and middle dots", "dots 4-5", "dots 1-2"),
  ("top, middle and bottom dots", "dots 1-2-3", "dots 4-5-6"),
  ("blank, no dots", "", ""),
  ("top dot", "dot 1", "dot 4"),
  ("middle dot", "dot 5", "dot 2"),
]

fn described(positions: Str, numbers: Str) -> Text {
  if numbers.is_empty() { positions } else { "{positions} ({numbers})" }
}

test "each kind of column has its dot positions in its label and its tooltip, in both rows" {
  set_time_limit(120s)
  tab = open_tab("/?word=subtle")
  click_columns(tab, [2, 1, 4, 3, 6, 5, 8, 7, 10, 9, 12, 11])
  tab.press("home")
  for piece, (positions, as_cut, moved) in subtle {
    (above, below) = (described(positions, as_cut), described(positions, moved))
    wait(400ms)
    expect tab.name_of(css(":focus")) == "Column {piece + 1}: {above}" and tooltip(tab) == above
    (across, back) = if piece % 2 == 0 { ("right", "left") } else { ("left", "right") }
    press_keys(tab, "down {across}")
    wait(400ms)
    expect tab.name_of(css(":focus")) == "Cell {piece / 2 + 1}, {across}: {below}"
    expect tooltip(tab) == below
    press_keys(tab, "{back} up right")
  }
}

test "each kind of column is drawn the same way up, wherever it is" {
  tab = open_tab("/?word=subtle")
  for state in ["waiting", "placed", "trace"] {
    if state == "placed" { click_columns(tab, [2, 1, 4, 3, 6, 5, 8, 7, 10, 9, 12, 11]) }
    for piece, (positions, as_cut, moved) in subtle {
      side = if (piece % 2 == 0) == (state == "placed") { "right" } else { "left" }
      drawn = ".piece.{state}.tint-{piece / 2}.{side}"
      expect tab.count(css("{drawn} circle")) == 3
      expect [20, 50, 80].map(y => tab.count(css("{drawn} .raised[cy='{y}']")) == 1)
        == ["top", "middle", "bottom"].map(row => positions.contains(row))
      numbers: Str = match state {
        "waiting" => as_cut
        "placed" => moved
        else => ""  // A trace shows no numbers.
      }

      expect tab.texts(css("{drawn} text")).join("-") == (numbers.cut(' ').1 else "")
    }
  }
}

test "the next gap is marked, and a screen reader is told of empty slots and of each move" {
  tab = open_tab("/?word=bet")
  press_keys(tab, "b e right space")
  expect tab.name_of(css(".place.next")) == "Cell 1, left: empty"
  expect [0, 1, 2, 3, 4, 5].filter(
    slot => tab.attribute(css("#slot-{slot}"), "aria-disabled") == "true"
  ) == [0, 4, 5]
  expect tab.texts(css("#board [role=status]"))
    == ["Cell 1 has half a letter. Choose its other half."]
}

test "a piece is drawn over its slot, with a thread from where it was cut" {
  tab = open_tab("/")
  tab.set_reduced_motion(true)
  click_columns(tab, [1, 2, 8])
  expect tab.attribute(css(".threads .tint-3"), "d") == "M 370 0 C 370 60 130 40 130 100"
  drawn = tab.bounding_box(css(".placed.tint-3"))
  expect [1, 2, 3].filter(slot => drawn.overlaps(tab.bounding_box(css("#slot-{slot}")))) == [2]
  expect tab.bounding_box(css(".trace.tint-3")).overlaps(tab.bounding_box(css("#piece-7")))
}

test "half a letter shows what each spare column would make of it" {
  tab = open_tab("/")
  expect tab.count(css(".preview")) == 0
  click_columns(tab, [2])
  expect [0, 1, 2, 3, 4, 5, 6, 7].map(piece => tab.texts(css("#piece-{piece} .preview")).join(""))
    == ["J", "", "I", "", "", "J", "I", "J"]
  tab.click("Column 7: top dot (dot 1), makes I")
  expect made(tab) == "I" and tab.count(css(".preview")) == 0
}

test "swapping the halves of a cell can find another word" {
  tab = open_tab("/")
  type_letters(tab, "den")
  tab.click("Swap the halves of cell 2")
  tab.click("Swap the halves of cell 1")
  expect made(tab) == "FIN" and found(tab) == ["DEN", "DIN", "FIN"]
}

test "the swap button's tooltip leaves its cell's bottom dots in view" {
  tab = open_tab("/?word=quiz")
  tab.set_reduced_motion(true)
  press_keys(tab, "u tab tab tab")
  wait(1s)
  expect tooltip(tab) == "Swap halves"
  tip = tab.bounding_box(role(:tooltip))
  expect tab.bounding_boxes(css(".placed .raised[cy='80']")).count(dot => dot.overlaps(tip)) == 0
}

// This names no control, so it covers a tooltip that's added later.
test "no tooltip covers any part of a column" {
  set_time_limit(120s)
  (word, width) = each(("bet", 1280), ("subtle", 340))
  tab = open_tab("/?word={word}")
  tab.resize(width, 800)
  tab.set_reduced_motion(true)
  type_letters(tab, word)
  var shown = Set<Text>()
  for _ in 0..tab.count(css("button:not([tabindex='-1'])")) {
    tab.press("tab")
    while tab.count(css("[data-tip]:focus")) == 1 and not shown.has(tab.name_of(css(":focus"))) {
      shown.add(tab.name_of(css(":focus")))
      wait(400ms)
      tip = tab.bounding_box(role(:tooltip))
      expect tab.bounding_boxes(css(".piece")).count(piece => piece.overlaps(tip)) == 0
      if tab.count(css("[role=toolbar] :focus")) == 1 { tab.press("right") }
    }
  }

  expect shown.size == tab.count(css("[data-tip]"))
}
