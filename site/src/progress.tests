import ./helpers { spelled }

test "a twin solves only the puzzle that it was found in" {
  var played = Progress()
  for text in ["bed", "hand", "bed"] { played.add_found(spelled("hand"), spelled(text)) }
  expect not played.has_solved(spelled("hand"))
  played.add_found(spelled("hand"), spelled("bend"))
  expect played.has_solved(spelled("hand")) and not played.has_solved(spelled("bind"))
  expect played.record_for(spelled("hand")).found == ["bed", "hand", "bend"]
  expect played.record_for(spelled("bind")) == Record {}
}
