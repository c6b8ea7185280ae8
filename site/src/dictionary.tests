test "each word is listed once, and has from 3 to 6 letters" {
  entries = load()
  expect entries.size > 11_000
  expect Set.of(entries.map(entry => entry.word.text())).size == entries.size
  expect entries.all(entry => 3 <= entry.word.letters.size <= 6)
}

test "unusual words are marked as rare" {
  rare = load().filter(entry => entry.is_rare).map(entry => entry.word.text())
  expect rare.has("tarn") and not rare.has("lake")
}
