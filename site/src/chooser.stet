// The dialog for choosing a starting word.
import icons { Icon }
import ./commentary
import ./game
import ./glyphs { Glyph }
import ./modal { Modal }
import ./navigation
import ./saves
import ./shelf { Level }
import ./word { Word }

// On a phone, focusing the field raises a keyboard over the shelf.
pub view Chooser(focuses_field: Bool, on.close) {
  var own_word = ""
  var problem: Text? = none

  fn choose(text: Str) {
    navigation.choose(text) catch refusal {
      @problem = commentary.on_refusal(refusal)
      return
    }

    on.close()
  }

  // The / that opened this may still be down.
  fn ignore_held_shortcut(event: KeyEvent) {
    if event.key == "/" and event.repeat { event.prevent_default() }
  }

  <Modal title="Choose a word to cut" on.close={on.close()}>
    <form on.submit={choose(@own_word)}>
      <label>
        "Your own word"
        <input
          autocomplete="off"
          autocapitalize="none"
          autofocus={focuses_field}
          value={edit @own_word}
          on.keydown={ignore_held_shortcut(event)}
          on.input={@problem = none}
        />
      </label>
      <button class="primary" disabled={@own_word.is_blank()}>"Cut it"</button>
      <button
        type="button"
        on.click={
          navigation.choose_at_random()
          on.close()
        }
      >
        <Icon name={icons.dices}/>"Surprise me"
      </button>
    </form>
    if @problem is some(message) { <p class="danger" role="alert">{message}</p> }
    for level in Level.all {
      <div>
        <h3>{level.title}</h3>
        <div class="shelf">
          for start in level.starts() key start.text() {
            <Card start={start} on.choose={choose(start.text())}/>
          }
        </div>
      </div>
    }
  </Modal>
}

view Card(start: Word, on.choose) {
  live found = saves.progress.record_for(start).found.size
  live is_solved = saves.progress.has_solved(start)

  <button
    class="plain choice"
    class.solved={@is_solved}
    aria-current={start == game.puzzle.start}
    on.click={on.choose()}
  >
    <b>{start.capitals()}</b>
    <small>
      if @is_solved { " ★ Solved" } else if @found > 0 { " {@found} found" }
    </small>
    <span>
      for i, letter in start.letters key i { <Glyph letter={letter}/> }
    </span>
  </button>
}
