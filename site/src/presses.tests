import random
import test_tabs { BrowserTab, css, open_tab, wait }
import ./helpers {
  columns_placed, found, made, open_with_touch, press_keys, remark, tooltip, type_letters,
}

with test_tabs

fn start_drag(tab: BrowserTab, from: Str, to: Str) {
  tab.point_at(css(from), 20, 20)
  tab.pointer_down()
  tab.point_at(css(to), 20, 50)
  expect tab.count(css(".held")) == 1
}

type Device = mouse | finger

// Points are in pixels from the top left corner of a place.
fn Device.press(self, tab: BrowserTab, place: Str, x: F64, y: F64) {
  if self == :finger { return tab.finger_down(css(place), x, y) }
  tab.point_at(css(place), x, y)
  tab.pointer_down()
}

fn Device.move(self, tab: BrowserTab, place: Str, x: F64, y: F64) {
  if self == :finger { tab.finger_move(css(place), x, y) } else { tab.point_at(css(place), x, y) }
}

fn Device.release(self, tab: BrowserTab) {
  if self == :finger { tab.finger_up() } else { tab.pointer_up() }
}

test "a click that slips 12 pixels moves a column down, and then back" {
  (tab, device) = (open_tab("/"), each(Device.all))
  for (place, slot_after) in [
    ("#piece-0", "Cell 1, left: top and middle dots (dots 1-2)"),
    ("#slot-0", "Cell 1, left: empty"),
  ] {
    box = tab.bounding_box(css(place))
    device.press(tab, place, box.width / 2, box.height / 2)
    device.move(tab, place, box.width / 2, box.height / 2 + 12)
    device.release(tab)
    expect tab.name_of(css("#slot-0")) == slot_after
  }

  expect made(tab) == ""
}

// What BED becomes after a click on each kind of place, and after a drag from there that ends in
// the same place or the one on its right. A trace's column is in the lower row, so any drop in the
// upper row takes it out.
table Place | id: Str    | clicked: Str | dragged_back: Str | dragged_right: Str {
  spare     | "#piece-4" | "BED½"       | "BED"             | "BED"
  trace     | "#piece-2" | "B½D"        | "B½D"             | "B½D"
  slot      | "#slot-2"  | "B½D"        | "BED"             | "BID"
}

type Ending = release | escape | canceled_touch

// Begins with BED on the board. The path's points are measured from the middle of the place's right
// edge, so the place is where x is negative.
fn check_press(tab: BrowserTab, device: Device, place: Place, path: [(F64, F64)], ending: Ending) {
  (box, said) = (tab.bounding_box(css(place.id)), remark(tab))
  for i, (x, y) in path {
    if i == 0 {
      device.press(tab, place.id, box.width + x, box.height / 2 + y)
    } else {
      device.move(tab, place.id, box.width + x, box.height / 2 + y)
    }
  }

  if ending == :escape { tab.press("escape") }
  if ending == :canceled_touch { tab.cancel_touch() } else { device.release(tab) }

  has_left = path.any(((x, y)) => x > 0.0 or x < -box.width or y.abs() > box.height / 2)
  is_too_short = path.all(((x, y)) => (x - path[0].0).abs() + (y - path[0].1).abs() < 5.0)
  expected: Str = match ending {
    :release if not has_left => place.clicked
    :release if is_too_short => "BED"
    :release if path[path.size - 1].0 > 0.0 => place.dragged_right
    :release => place.dragged_back
    else => "BED"
  }

  expect (made(tab), tab.count(css(".held"))) == (expected, 0)
  if expected == "BED" { expect remark(tab) == said } else { press_keys(tab, "escape b e d") }
}

// A drag takes at least 5 pixels, and Chromium takes a touch for a tap up to 15, so
// these fall on each side of both.
const paths: List<List<(F64, F64)>> = [
  [(-30.0, 0.0)],
  [(-30.0, 0.0), (-30.0, 3.0)],
  [(-30.0, 0.0), (-22.0, 0.0)],
  [(-30.0, 0.0), (-30.0, -20.0)],
  [(-2.0, -60.0), (-66.0, 60.0)],
  [(-4.0, 0.0), (4.0, 0.0)],
  [(-30.0, 0.0), (30.0, 0.0)],
  [(-4.0, 0.0), (4.0, 0.0), (-4.0, 0.0)],
  [(-1.5, 0.0), (1.5, 0.0), (-10.0, 0.0)],
  [(-30.0, -61.0), (-30.0, -64.0), (-30.0, -61.0)],
  [(-30.0, 0.0), (-120.0, 0.0), (-30.0, 0.0)],
]

test "a press is one click if it never leaves its place, and otherwise one drag" {
  set_time_limit(120s)
  (tab, device, place) = (open_tab("/"), each(Device.all), each(Place.all))
  tab.set_reduced_motion(true)
  type_letters(tab, "bed")
  for path in paths { check_press(tab, device, place, path, :release) }
}

test "a press that's given up moves nothing, however far it got, and the next one counts" {
  set_time_limit(120s)
  (device, ending) =
    each((Device.mouse, Ending.escape), (:finger, :escape), (:finger, :canceled_touch))
  tab = open_tab("/")
  tab.set_reduced_motion(true)
  type_letters(tab, "bed")
  for place in Place.all {
    for distance in [0.0, 8.0, 60.0] {
      check_press(tab, device, place, [(-30.0, 0.0), (distance - 30.0, 0.0)], ending)
    }

    check_press(tab, device, place, [(-30.0, 0.0), (-22.0, 0.0)], :release)
  }
}

test "a key works a column after a drag, and a second finger doesn't disturb the first" {
  tab = open_tab("/")
  tab.finger_down(css("#piece-0"), 20, 20)
  tab.finger_move(css("#slot-2"), 20, 20)
  tab.finger_down(css("#piece-4"), 20, 20, finger: 2)
  tab.finger_up(finger: 2)
  tab.finger_up()
  expect made(tab) == "½" and tab.name_of(css("#slot-2")).ends_with("(dots 1-2)")
  tab.press("space")
  expect made(tab) == ""
}

test "a column can be dragged to any slot, onto another, or back" {
  tab = open_tab("/")
  type_letters(tab, "be")
  tab.drag(css("#piece-7"), css("#slot-5"))
  tab.drag(css("#piece-6"), css("#slot-4"))
  tab.drag(css("#slot-2"), css("#slot-3"))
  expect found(tab) == ["BED", "BID"]
  tab.drag(css("#slot-0"), css("#piece-4"))
  expect made(tab) == "½ID"
}

test "a column that's carried away and dropped where it was isn't also clicked" {
  tab = open_tab("/")
  type_letters(tab, "b")
  start_drag(tab, "#slot-0", "#slot-4")
  tab.point_at(css("#slot-0"), 20, 20)
  tab.pointer_up()
  expect made(tab) == "B"
}

test "Escape gives up a drag, and leaves the board as it was" {
  tab = open_tab("/")
  type_letters(tab, "b")
  start_drag(tab, "#piece-7", "#slot-2")
  tab.press("escape")
  tab.pointer_up()
  expect made(tab) == "B" and tab.count(css(".held")) == 0
}

test "one Escape gives up a slow drag, and holding it doesn't go on to clear the board" {
  tab = open_tab("/")
  type_letters(tab, "b")
  start_drag(tab, "#piece-7", "#slot-2")
  tab.press("left")
  wait(1s)
  expect tooltip(tab) == "top dot (dot 1)"
  tab.key_down("escape")
  expect tooltip(tab) == "" and tab.count(css(".held")) == 0
  tab.key_repeat("escape")
  tab.key_up("escape")
  tab.pointer_up()
  expect made(tab) == "B"
}

test "Escape gives up a drag even if typing has moved the focus" {
  tab = open_tab("/")
  start_drag(tab, "#piece-7", "#slot-2")
  press_keys(tab, "b escape")
  tab.pointer_up()
  expect made(tab) == "B"
}

test "a finger can tap or drag, and a touch that's canceled moves nothing" {
  tab = open_with_touch(width: 1280)
  tab.tap(css("#piece-2"))
  tab.finger_down(css("#piece-1"), 20, 20)
  tab.finger_move(css("#slot-1"), 20, 20)
  tab.cancel_touch()
  expect made(tab) == "½" and tab.count(css(".held")) == 0
  tab.finger_down(css("#piece-3"), 20, 20)
  tab.finger_move(css("#slot-1"), 20, 20)
  tab.finger_up()
  expect made(tab) == "A"
}

test "going back to a shorter word in the middle of a drag drops nothing on its board" {
  tab = open_tab("/?word=bet")
  tab.click("Choose a word")
  tab.click("COWBOY")
  start_drag(tab, "#piece-11", "#slot-3")
  tab.back()
  tab.pointer_up()
  expect made(tab) == "" and tab.count(css(".piece")) == 6
  type_letters(tab, "hat")
  expect found(tab) == ["HAT"]
}

test "Ctrl+Z during a drag takes back the step before it, and the drop is a step of its own" {
  tab = open_tab("/")
  type_letters(tab, "be")
  start_drag(tab, "#slot-2", "#slot-4")
  tab.press("ctrl+z")
  tab.pointer_up()
  expect made(tab) == "B½" and tab.count(css(".held")) == 0
  tab.press("ctrl+z")
  expect made(tab) == "B"
}

test "two taps that overlap are two steps, in the order that the fingers lift" {
  tab = open_with_touch()
  for (lifts, placed) in [([1, 2], [1, 4]), ([2, 1], [4, 1])] {
    tab.finger_down(css("#piece-0"), 20, 20)
    wait(60ms)
    tab.finger_down(css("#piece-3"), 20, 20, finger: 2)
    for finger in lifts { tab.finger_up(finger: finger) }
    expect columns_placed(tab) == [placed[0], placed[1], 0, 0, 0, 0, 0, 0]
    expect made(tab) == if placed[0] == 1 { "B" } else { "?" }
    tab.click("Undo")
    expect columns_placed(tab) == [placed[0], 0, 0, 0, 0, 0, 0, 0]
    tab.click("Clear")
  }
}

test "a tap counts while a thumb rests on the screen, but not while a column is dragged" {
  tab = open_with_touch()
  tab.finger_down(css(".page"), 2, 2, finger: 2)
  tab.finger_down(css("#piece-0"), 20, 20)
  tab.finger_up()
  expect columns_placed(tab) == [1, 0, 0, 0, 0, 0, 0, 0]
  tab.finger_up(finger: 2)

  tab.finger_down(css("#piece-2"), 20, 20)
  tab.finger_move(css("#slot-2"), 20, 20)
  tab.finger_down(css("#piece-3"), 20, 20, finger: 2)
  tab.finger_up(finger: 2)
  tab.finger_up()
  expect columns_placed(tab) == [1, 0, 3, 0, 0, 0, 0, 0]
}

// A finger that's down. It has no column if it's resting, or if its press has come to nothing.
data Finger { place: Text, column: Int?, is_dragging: Bool = false, over_slot: Int? = none }

// README.md's rules for fingers. `boards` has the columns in the slots after each
// step, with 0 for none.
data Hands { fingers: Map<Int, Finger> = Map(), boards: List<List<Int>> }

fn Hands.placed(self) -> List<Int> { @boards[@boards.size - 1] }

fn Hands.is_dragging(self) -> Bool { @fingers.any((_, finger) => finger.is_dragging) }

fn Hands.lift(edit self, number: Int) {
  finger = @fingers.swap_remove(number) else return
  column = finger.column else return
  if @is_dragging() { return }
  var placed = @placed()
  from = placed.find(column)
  to = if finger.is_dragging {
    finger.over_slot
  } else if from is none {
    placed.find(0)
  } else {
    none
  }

  if from is some(slot) {
    placed[slot] = if to is some(other) { placed[other] } else { 0 }
  }

  if to is some(slot) { placed[slot] = column }
  if placed != @placed() { @boards.push(placed) }
}

fn Hands.escape(edit self) {
  if @fingers.all((_, finger) => finger.column is none) and @placed().any(column => column > 0) {
    @boards.push(List.filled(8, 0))
  }

  for _, edit finger in @fingers { finger = Finger { place: finger.place, column: none } }
}

test "whatever three fingers do, each press is one click, one drag or nothing" {
  set_time_limit(240s)
  var rng = random.new(each(0..4)), hands = Hands { boards: [List.filled(8, 0)] }
  tab = open_with_touch()
  for _ in 0..70 {
    (number, at, roll) = (1 + Int(rng.below(3)), Int(rng.below(8)), rng.below(20))
    finger = copy hands.fingers.get(number) else {
      (place, column): (Text, Int) = match roll {
        0..=2 => ("h1", 0)
        3..=8 => ("#slot-{at}", hands.placed()[at])
        else => ("#piece-{at}", at + 1)
      }

      tab.finger_down(css(place), 20, 20, finger: number)
      is_pressing = column > 0 and not hands.is_dragging()
      hands.fingers[number] = Finger { place, column: if is_pressing { column } else { none } }
      continue
    }

    match roll {
      0 => {
        tab.press("escape")
        hands.escape()
      }
      1 => {
        tab.cancel_touch()
        hands.fingers = Map()
      }
      2..=4 if finger.column is not none and not finger.is_dragging => {
        tab.finger_move(css(finger.place), 20, 32, finger: number)
      }
      5..=8 if finger.column is not none => {
        place = if roll == 5 { "#piece-{at}" } else { "#slot-{at}" }
        if place == finger.place and not finger.is_dragging { continue }
        tab.finger_move(css(place), 20, 20, finger: number)
        hands.fingers[number] = if finger.is_dragging or not hands.is_dragging() {
          Finger { ..finger, is_dragging: true, over_slot: if roll == 5 { none } else { at } }
        } else {
          Finger { ..finger, column: none }
        }
      }
      else => {
        tab.finger_up(finger: number)
        hands.lift(number)
      }
    }

    expect (columns_placed(tab), tab.count(css(".held")))
      == (hands.placed(), Int(hands.is_dragging()))
  }

  // Each was a step of its own.
  for earlier in reverse hands.boards[..hands.boards.size - 1] {
    tab.press("ctrl+z")
    expect columns_placed(tab) == earlier
  }
}

test "one Escape gives up every press, and a finger can drag while a thumb rests" {
  tab = open_with_touch()
  type_letters(tab, "b")
  for finger, place in ["#slot-0", "#piece-2", "#piece-4"] {
    tab.finger_down(css(place), 20, 20, finger: finger + 1)
  }

  tab.press("escape")
  for finger in [2, 1] { tab.finger_up(finger: finger) }
  expect columns_placed(tab) == [1, 4, 0, 0, 0, 0, 0, 0]
  tab.finger_down(css("#piece-6"), 20, 20)
  tab.finger_move(css("#slot-5"), 20, 20)
  for finger in [1, 3] { tab.finger_up(finger: finger) }
  expect columns_placed(tab) == [1, 4, 0, 0, 0, 7, 0, 0]
}

test "with nothing focused, the Escape that gives up a press doesn't also clear the board" {
  tab = open_with_touch()
  tab.finger_down(css("#piece-0"), 20, 20)
  tab.finger_move(css("#slot-0"), 20, 20)
  tab.finger_up()
  tab.tap(css("h1"))
  tab.finger_down(css("#piece-3"), 20, 20)
  expect tab.count(css(":focus")) == 0
  tab.press("escape")
  tab.finger_up()
  expect made(tab) == "½"
}

test "the right button moves no column, and leaving the window gives up a drag" {
  tab = open_tab("/")
  tab.right_click(css("#piece-0"))
  expect made(tab) == ""
  start_drag(tab, "#piece-7", "#slot-2")
  tab.hide()
  tab.show()
  expect tab.count(css(".held")) == 0
  tab.pointer_up()
  expect made(tab) == ""
}

test "two fingers on one column are two clicks, and two steps" {
  tab = open_with_touch()
  tab.finger_down(css("#piece-0"), 20, 20)
  tab.finger_down(css("#piece-0"), 20, 50, finger: 2)
  tab.finger_up()
  expect columns_placed(tab) == [1, 0, 0, 0, 0, 0, 0, 0]
  tab.finger_up(finger: 2)
  expect columns_placed(tab) == [0, 0, 0, 0, 0, 0, 0, 0]
  tab.click("Undo")
  expect columns_placed(tab) == [1, 0, 0, 0, 0, 0, 0, 0]
}
