// The dark panel where the game is played: the stage, the remark about it, and its buttons.
import icons { Icon }
import ./game
import ./navigation
import ./stage { Stage }

pub view PlayArea() {
  <section
    id="board"
    class="dark {game.remark.mood.name}"
    aria-label="Board"
    tabindex="-1"
    on.keydown.enter={if event.target_is_self { game.clear() }}
  >
    <Stage key={game.puzzle.start.text()}/>
    <p class="remark" role="status">{game.remark.text}</p>
    <div class="actions">
      <button on.click={game.erase()}><Icon name={icons.delete}/>"Erase"</button>
      <button on.click={game.clear()}><Icon name={icons.rotate_ccw}/>"Clear"</button>
      // A held Enter would press it again and again, and there's no redo.
      <button on.click={game.undo()} on.keydown.enter.prevent={if not event.repeat { game.undo() }}>
        <Icon name={icons.undo_2}/>"Undo"
      </button>
      if game.is_solved {
        <button class="next" on.click={navigation.choose_next()}>
          "Next puzzle"<Icon name={icons.arrow_right}/>
        </button>
      }
    </div>
  </section>
}
