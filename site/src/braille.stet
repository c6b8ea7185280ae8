// The basic braille alphabet, with each letter held as its two columns.

// Half of a braille cell. A column has no side of its own, so the same one is dots 1 to 3 on the
// left of a cell and dots 4 to 6 on the right.
pub table Column | has_top: Bool | has_middle: Bool | has_bottom: Bool | label: Str {
  blank          | false         | false            | false            | "no dots"
  top            | true          | false            | false            | "top dot"
  middle         | false         | true             | false            | "middle dot"
  bottom         | false         | false            | true             | "bottom dot"
  top_middle     | true          | true             | false            | "top and middle dots"
  top_bottom     | true          | false            | true             | "top and bottom dots"
  middle_bottom  | false         | true             | true             | "middle and bottom dots"
  full           | true          | true             | true             | "top, middle and bottom dots"
}

// Columns are compared by name, so no two names may have the same dots.
claim every one: Column {
  every other: Column { (one.rows() == other.rows()) == (one == other) }
}

pub table Side | first_dot: Int {
  left         | 1
  right        | 4
}

pub data Cell { left: Column, right: Column }

pub table Letter | left: Column   | right: Column {
  a              | :top           | :blank
  b              | :top_middle    | :blank
  c              | :top           | :top
  d              | :top           | :top_middle
  e              | :top           | :middle
  f              | :top_middle    | :top
  g              | :top_middle    | :top_middle
  h              | :top_middle    | :middle
  i              | :middle        | :top
  j              | :middle        | :top_middle
  k              | :top_bottom    | :blank
  l              | :full          | :blank
  m              | :top_bottom    | :top
  n              | :top_bottom    | :top_middle
  o              | :top_bottom    | :middle
  p              | :full          | :top
  q              | :full          | :top_middle
  r              | :full          | :middle
  s              | :middle_bottom | :top
  t              | :middle_bottom | :top_middle
  u              | :top_bottom    | :bottom
  v              | :full          | :bottom
  w              | :middle        | :full
  x              | :top_bottom    | :top_bottom
  y              | :top_bottom    | :full
  z              | :top_bottom    | :middle_bottom
}

// Dots 1, 2 and 3 run down the left of a cell, and 4, 5 and 6 down the right.
spec fn has_dot(column: Column, side: Side, dot: Int) -> Bool {
  match (side, dot) {
    (:left, 1) | (:right, 4) => column.has_top
    (:left, 2) | (:right, 5) => column.has_middle
    (:left, 3) | (:right, 6) => column.has_bottom
    else => false
  }
}

// Whether each dot is raised, from the top down.
pub fn Column.rows(self) -> List<Bool> {
  claim result.size == 3 and every row, is_up in result { is_up == has_dot(self, :left, row + 1) }

  [@has_top, @has_middle, @has_bottom]
}

// The numbers that the raised dots have when the column is on this side of a cell.
pub fn Column.dots(self, side: Side) -> List<Int> {
  claim every dot: Int { result.has(dot) == has_dot(self, side, dot) }
  claim every i in 1..result.size { result[i - 1] < result[i] }

  var dots = List<Int>()
  for row, is_raised in @rows() {
    if is_raised { dots.push(side.first_dot + row) }
  }

  dots
}

pub fn Cell.dots(self) -> List<Int> {
  claim every dot: Int {
    result.has(dot) == (has_dot(@left, :left, dot) or has_dot(@right, :right, dot))
  }

  claim every i in 1..result.size { result[i - 1] < result[i] }

  @left.dots(:left) + @right.dots(:right)
}

pub fn Letter.cell(self) -> Cell { Cell { left: @left, right: @right } }

pub fn Letter.capital(self) -> Text { @name.upper_ascii() }

// Only 26 of the 64 cells are letters.
pub fn Cell.letter(self) -> Letter? {
  claim every letter: Letter { (result == letter) == (letter.cell() == self) }

  Letter.all.first_where(letter => letter.cell() == self)
}

// The alphabet as Louis Braille built it, which the table above is proved against. The first ten
// letters use the top four dots. The next ten add dot 3, and the rest add dots 3 and 6. W came
// later, and is outside the pattern.
spec fn is_raised(letter: Letter, dot: Int) -> Bool {
  place = if Int(letter) > Int(Letter.w) { Int(letter) - 1 } else { Int(letter) }
  if letter == :w { return dot is 2 | 4 | 5 | 6 }
  if dot == 3 { return place >= 10 }
  if dot == 6 { return place >= 20 }
  match place % 10 {
    0 => dot is 1
    1 => dot is 1 | 2
    2 => dot is 1 | 4
    3 => dot is 1 | 4 | 5
    4 => dot is 1 | 5
    5 => dot is 1 | 2 | 4
    6 => dot is 1 | 2 | 4 | 5
    7 => dot is 1 | 2 | 5
    8 => dot is 2 | 4
    else => dot is 2 | 4 | 5
  }
}

spec fn is_half_of(column: Column, letter: Letter, first_dot: Int) -> Bool {
  column.has_top == is_raised(letter, first_dot)
    and column.has_middle == is_raised(letter, first_dot + 1)
    and column.has_bottom == is_raised(letter, first_dot + 2)
}

claim every letter: Letter {
  is_half_of(letter.left, letter, 1) and is_half_of(letter.right, letter, 4)
}

pub proof fn is_numbered_as_in_braille(letter: Letter, dot: Int) {
  claim letter.cell().dots().has(dot) == is_raised(letter, dot)
}
