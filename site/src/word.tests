import ./helpers { spelled }

test "a word is read in either case, from letters alone" {
  expect Word.read("Cab") == Word { letters: [:c, :a, :b] }
  expect spelled("Cab").text() == "cab"
  expect Word.read("café") is none and Word.read("a b") is none
}

test "cutting a word keeps its blank columns" {
  expect spelled("hat").columns()
    == [:top_middle, :middle, :top, :blank, :middle_bottom, :top_middle]
}

test "each column can be used only once, even a blank one" {
  expect spelled("bed").fits_in(spelled("hand"))
  expect not spelled("bad").fits_in(spelled("hand"))
  expect not spelled("bee").fits_in(spelled("hand"))
}

test "a column isn't turned upside down to make it fit" {
  // S is F with its left column upside down.
  expect not spelled("s").fits_in(spelled("f"))
}

test "a twin is another word that uses every column" {
  expect spelled("bet").is_twin_of(spelled("hat"))
  expect spelled("act").is_twin_of(spelled("cat"))
  expect not spelled("hat").is_twin_of(spelled("hat"))
  expect not spelled("and").is_twin_of(spelled("hand"))
}
