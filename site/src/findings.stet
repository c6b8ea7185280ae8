// The words that have been found, and how many are still hiding.
import icons { Icon }
import ./game
import ./glyphs { Glyph }
import ./progress { Hint }
import ./puzzle { Group }
import ./wording

pub view Findings() {
  <section class="findings" aria-labelledby="findings-title">
    <h2 id="findings-title">"Hiding in {game.puzzle.start.capitals()}"</h2>
    for group in game.puzzle.groups() key wording.heading(group) { <Tally group={group}/> }
  </section>
}

view Tally(group: Group) {
  live words = game.puzzle.words_in(group)
  live found = @words.filter(word => game.record.has_found(word))
  live hint = game.record.hint_among(@words)
  live on_board = game.board.word()

  <div class="tally" class.twins={group == :twins}>
    <header>
      <h3>{wording.heading(group)}</h3>
      <span class="count">"{@found.size} of {@words.size}"</span>
      if @hint is none {
        <span class="complete"><Icon name={icons.check}/>"All"</span>
      } else {
        <button
          class="small ghost"
          aria-label="Hint for {wording.one_of(group)}"
          on.click={game.ask_for_hint(group)}
        >
          <Icon name={icons.lightbulb}/>
          "Hint"
        </button>
      }
    </header>
    <div class="bar"><div style.width="{100 * @found.size / @words.size}%"></div></div>
    match group {
      :twins if game.is_solved => <p>"★ Solved! You used all {game.board.pieces.size} columns."</p>
      :twins => <p>
        "Use all {game.board.pieces.size} columns at once. One twin solves the puzzle."
      </p>
      :bonus => <p>"Rarer words, for the collector."</p>
      :shorter(_) => {}
    }
    <ul>
      if @hint is some(hint) and hint.shown > 0 { <HintedWord hint={hint}/> }
      for word in @found key word.text() {
        <li class="found" class.current={@on_board == word}>{word.capitals()}</li>
      }
    </ul>
  </div>
}

view HintedWord(hint: Hint) {
  <li class="hint">
    <span class="sr-only">"Hint: {wording.hinted_cells(hint)}"</span>
    for i, letter in hint.word.letters key i {
      if i < hint.shown { <Glyph letter={letter}/> } else { <span class="unknown"></span> }
    }
  </li>
}
