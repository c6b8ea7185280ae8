test "a box has its left and top edges, but not its right or bottom ones" {
  box = Rect { x: 10.0, y: 20.0, width: 4.0, height: 2.0 }
  expect [9.9, 10.0, 13.9, 14.0].map(x => Point { x, y: 21.0 }.is_in(box))
    == [false, true, true, false]
  expect [19.9, 20.0, 21.9, 22.0].map(y => Point { x: 12.0, y }.is_in(box))
    == [false, true, true, false]
}

test "with its corner rounded down, a box has just the whole pixels that it covers any part of" {
  box = Rect { x: each(-1.5, 1.0, 1.25), y: each(0.75, 2.0), width: each(2.0, 2.75), height: 1.5 }
  for column in -3..6 {
    for row in -3..6 {
      (x, y) = (F64(column), F64(row))
      expect Point { x, y }.is_in(with_corner_rounded_down(box))
        == Rect { x, y, width: 1.0, height: 1.0 }.overlaps(box)
    }
  }
}
