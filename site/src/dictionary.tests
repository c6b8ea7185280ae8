test "each word is listed once, and has from 3 to 6 letters" {
  entries = load()
  expect entries.size > 11_000
  expect Set.of(entries.map(entry => entry.word.text())).size == entries.size
  expect entries.all(entry => 3 <= entry.word.letters.size <= 6)
}

test "unusual words are marked as rare" {
  rare = load().filter(entry => entry.is_rare).map(entry => entry.word.text())
  expect rare.has("tarn") and not rare.has("lake")
}

test "words that players have missed are listed" {
  list = load()
  for (texts, is_rare) in [("caked daddy inbox mommy", false), ("icily tort wiki", true)] {
    for entry in entries_in(texts, is_rare: is_rare) { expect list.has(entry) }
  }
}

// The words that this might be a form of, as HOPED might be of HOP or HOPE.
fn possible_bases(word: Str) -> List<Text> {
  stem = ["s", "ed", "ing"].filter_map(ending => word.strip_suffix(ending)).first() else return []
  has_vowel = stem.bytes.any(letter => "aeiouy".has(letter))
  if stem.size < 3 or not has_vowel { return [] }
  if ["ss", "us", "is", "eed"].any(ending => word.ends_with(ending)) { return [] }
  (less_one, less_two) = (stem[..stem.size - 1], stem[..stem.size - 2])
  [stem, "{stem}e", less_one, "{less_one}y", "{less_two}y", "{less_two}f", "{less_two}fe"]
}

// These aren't regular forms of any word that belongs in the list.
const baseless = """
  alas alias alms always atlas awning bias biped canvas chaos crises during eaves embed ethos goes
  inbred jeans kudos lens misled oops pliers rabies suds throes undies unused unwed yikes
  """

// There's no dictionary to compare with, so the list is compared with itself.
test "a word is listed whenever its form in -s, -ed or -ing is" {
  words = load().map(entry => entry.word.text())
  listed = Set.of(words)
  without_base = words.filter(word => {
    bases = possible_bases(word)
    not bases.is_empty() and not bases.any(base => listed.has(base))
  })

  expect without_base.filter(word => not baseless.words().list().has(word)) == []
}
