import random
import test_tabs { css }
import ./braille { Letter }
import ./dictionary
import ./helpers {
  bed, click_columns, columns_placed, found, is_glowing, made, nothing_to_undo, open_in_practice,
  remark, spelled,
}
import ./puzzle { Puzzle }
import ./word { Word }

with test_tabs

// README.md's rules for Practice. This shares only the alphabet and the word list with the game. A
// slot holds its column's number, from 1.
data Model { start: Word, slots: List<Int?>, unread: Set<Int> = Set(), is_on: Bool = true }

fn Model.letter_in(self, cell: Int) -> Letter? {
  columns = @start.columns()
  (left, right) = (columns[(try @slots[2 * cell]) - 1], columns[(try @slots[2 * cell + 1]) - 1])
  Letter.all.first_where(letter => letter.left == left and letter.right == right)
}

fn Model.place(edit self, column: Int?, slot: Int) {
  @slots[slot] = column
  _ = @unread.swap_remove(slot / 2)
  if @is_on and @letter_in(slot / 2) is not none { @unread.add(slot / 2) }
}

fn Model.first_unread(self) -> Int? {
  List.filled_by(@slots.size / 2, cell => Int(cell)).first_where(cell => @unread.has(cell))
}

// What's printed under each cell, with a space for an empty one.
fn Model.printed(self) -> Text {
  List
    .filled_by(@slots.size / 2, cell => match (@slots[2 * cell], @slots[2 * cell + 1]) {
      (none, none) => " "
      (some(_), some(_)) if @unread.has(cell) => "_"
      (some(_), some(_)) => @letter_in(cell)?.capital() else "?"
      else => "½"
    })
    .join("")
}

type Move =
  | click(column: Int)
  | drag(column: Int, slot: Int)
  | swap(cell: Int)
  | name
  | clear
  | turn

fn Model.make(edit self, move: Move) {
  match move {
    :click(column) => if @slots.find_where(held => held == column) is some(was) {
      @place(none, was)
    } else if @slots.find_where(held => held is none) is some(gap) {
      @place(column, gap)
    }
    :drag(column, slot) => {
      if @slots.find_where(held => held == column) is some(was) { @place(copy @slots[slot], was) }
      @place(column, slot)
    }
    :swap(cell) => {
      left = copy @slots[2 * cell]
      @place(copy @slots[2 * cell + 1], 2 * cell)
      @place(left, 2 * cell + 1)
    }
    :name => if @first_unread() is some(cell) { _ = @unread.swap_remove(cell) }
    :clear => for slot in 0..@slots.size { @place(none, slot) }
    :turn => {
      @is_on = not @is_on
      @unread = Set()
    }
  }
}

fn replay(start: Word, moves: [Move]) -> Model {
  var model = Model { start, slots: List.filled(8, none) }
  for move in moves { model.make(move) }
  model
}

// Undo is as if the latest step hadn't been made. A move is a step if the board would now be
// different without it and the moves after it, with the switch turned just as it was.
fn without_latest_step(start: Word, moves: [Move]) -> List<Move>? {
  for kept in reverse 0..moves.size {
    fewer = moves[..kept].map(move => move) + moves[kept..].filter(move => move == :turn)
    if replay(start, fewer) != replay(start, moves) { return fewer }
  }

  none
}

test "random practice and Undo show, ask for and count just what the model does" {
  set_time_limit(360s)
  var rng = random.new(each(0..3))
  (tab, start) = (open_in_practice("hand"), spelled("hand"))
  answers = Puzzle(start, dictionary.load()).answers.map(answer => answer.word.capitals())
  var finds = Set<Text>()

  // It begins with BED unread, since random moves seldom spell a word.
  var moves = bed.map(column => Move.click(column))
  click_columns(tab, bed)
  var model = replay(start, moves)
  for _ in 0..60 {
    (column, slot) = (1 + Int(rng.below(8)), Int(rng.below(8)))
    match rng.below(15) {
      0 | 1 => {
        click_columns(tab, [column])
        moves.push(:click(column))
      }
      2 => if model.slots[slot] != column {
        tab.drag(css("#piece-{column - 1}"), css("#slot-{slot}"))
        moves.push(:drag(column, slot))
      }
      3 | 4 => if model.slots[slot] is not none {
        tab.click("Swap the halves of cell {slot / 2 + 1}")
        moves.push(:swap(slot / 2))
      }
      5 => {
        tab.click("Practice")
        moves.push(:turn)
      }
      6 => {
        tab.click("Clear")
        moves.push(:clear)
      }
      7..=10 => {
        tab.press("ctrl+z")
        fewer = without_latest_step(start, moves)
        expect remark(tab).starts_with(if fewer is none { nothing_to_undo } else { "Undone. " })
        if fewer is some(kept) { moves = copy kept }
        expect columns_placed(tab) == replay(start, moves).slots.map(held => held else 0)
      }
      else => if model.is_on {
        tab.press(Letter.all[rng.below(10)].name)
        moves.push(:name)
      }
    }

    model = replay(start, moves)
    printed = model.printed()
    is_answer = answers.has(printed.trim())
    if is_answer { finds.add(printed.trim()) }
    expect made(tab) == printed.replace(" ", "") and Set.of(found(tab)) == finds
    expect is_glowing(tab) == is_answer
    if model.first_unread() is some(cell) {
      asked = model.letter_in(cell) else panic("an unread cell isn't a letter")
      dots = asked.cell().dots().map(dot => "{dot}").join("-")
      expect remark(tab).contains("Cell {cell + 1} has dot")
      expect remark(tab).ends_with(" {dots}. Which letter is it?")
    }
  }
}
