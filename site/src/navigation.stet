// Going from one puzzle to another: by choosing one, by a link, or by Back and Forward.
import widgets/toasts
import ./address
import ./commentary
import ./game
import ./saves
import ./shelf

// Fails, and changes nothing, if the word can't start a puzzle.
pub fn choose(text: Str) {
  game.begin(text)
  address.push(game.puzzle.start)
}

// Most words have a twin, so this takes only a try or two.
pub fn choose_at_random() {
  loop {
    entry = game.word_list[Random.below(game.word_list.size)]
    if entry.is_rare or entry.word == game.puzzle.start { continue }
    choose(entry.word.text()) catch _ { continue }
    return
  }
}

pub fn choose_next() {
  next = shelf.next_unsolved(game.puzzle.start, saves.progress) else return choose_at_random()
  choose(next.text()) catch _ { panic("a word on the shelf has no twin") }
}

// The address always names the puzzle, so it can be shared, and Back returns to the one before.
task follow_address {
  run while saves.is_ready
  restart on address.url

  if address.word is some(text) and text != game.puzzle.start.text() {
    game.begin(text) catch refusal {
      toasts.show(
        "This link’s word can’t be played. {commentary.on_refusal(refusal)}",
        kind: :warning,
        duration: 10s,
      )
    }
  }

  playing = game.puzzle.start
  address.replace(playing)
  saves.save(:progress(playing, :played))
}
