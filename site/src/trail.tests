import ./helpers { spelled }

fn trail_in(start: Str, is_practice: Bool) -> Trail {
  Trail(Board(spelled(start), is_practice: is_practice))
}

fn Trail.play(edit self, move: fn(edit Board)) {
  var next = @board
  move(edit next)
  @move_to(next)
}

test "two columns with the same dots go back to their own places" {
  var trail = trail_in("hand", each(false, true))
  trail.play(board => board.put(2, 0))
  trail.play(board => board.put(6, 1))
  trail.play(board => board.swap_halves(0))
  for places in [(some(0), some(1)), (some(0), none), (none, none)] {
    expect trail.undo() and (trail.board.slot_of(2), trail.board.slot_of(6)) == places
  }

  expect not trail.undo()
}

test "clearing a board that was emptied by hand is no step, in practice either" {
  is_practice = each(false, true)
  var trail = trail_in("hand", is_practice)
  trail.play(board => board.put(0, 0))
  trail.play(board => board.take_out(0))
  trail.move_to(Board(spelled("hand"), is_practice: is_practice))
  expect trail.undo() and trail.board.slot_of(0) == 0
  expect trail.undo() and not trail.undo()
}

test "a name is a step until the switch shows every letter" {
  var trail = trail_in("hand", true)
  for slot, piece in [0, 3, 2] { trail.play(board => board.put(piece, slot)) }
  trail.play(board => { _ = board.uncover_first() })
  var switched = copy trail
  expect trail.undo() and trail.board.read(0) is :unread(_) and trail.board.read(1) == :half
  for is_on in [false, true] { switched.set_practice(is_on) }
  expect switched.undo() and switched.board.readings() == [:letter(:b), :empty, :empty, :empty]
  expect switched.board.is_practice
}

test "thousands of steps can all be undone" {
  var trail = trail_in("cowboy", false)
  for step in 0..3000 { trail.play(board => board.put(0, step % 12)) }
  for step in reverse 0..3000 { expect trail.board.slot_of(0) == step % 12 and trail.undo() }
  expect trail.board.is_empty() and not trail.undo()
}
