// The words that have been found, and how many are still hiding.
import ./game
import ./puzzle { Group }
import ./wording

pub view Findings() {
  <section class="findings" aria-labelledby="findings-title">
    <h2 id="findings-title">"Hiding in {game.puzzle.start.capitals()}"</h2>
    for group in game.puzzle.groups() key wording.heading(group) { <Tally group={group}/> }
  </section>
}

view Tally(group: Group) {
  live words = game.puzzle.words_in(group)
  live found = @words.filter(word => game.record.has_found(word))
  live on_board = game.board.word()

  <div class="tally" class.twins={group == :twins}>
    <header>
      <h3>{wording.heading(group)}</h3>
      <span class="count">"{@found.size} of {@words.size}"</span>
    </header>
    <div class="bar"><div style.width="{100 * @found.size / @words.size}%"></div></div>
    match group {
      :twins => <p>
        "Use all {game.board.pieces.size} columns at once. One twin solves the puzzle."
      </p>
      :bonus => <p>"Rarer words, for the collector."</p>
      :shorter(_) => {}
    }
    <ul>
      for word in @found key word.text() {
        <li class="found" class.current={@on_board == word}>{word.capitals()}</li>
      }
    </ul>
  </div>
}
