// The dark panel where the game is played: the stage, the remark about it, and its buttons.
import icons { Icon }
import ./game
import ./navigation
import ./once_button { OnceButton }
import ./stage { Stage }

pub view PlayArea() {
  <section
    id="board"
    class="dark {game.remark.mood.name}"
    aria-label="Board"
    tabindex="-1"
    on.keydown.enter={if event.target_is_self { game.clear() }}
  >
    <Stage key={game.puzzle.start.text()}/>
    <p class="remark" role="status">{game.remark.text}</p>
    <div class="actions">
      <button on.click={game.erase()}><Icon name={icons.delete}/>"Erase"</button>
      <button on.click={game.clear()}><Icon name={icons.rotate_ccw}/>"Clear"</button>
      // There's no redo, so a held Enter undoes one step. The class brings this file's styles.
      <OnceButton class="undo" on.press={game.undo()}><Icon name={icons.undo_2}/>"Undo"</OnceButton>
      if game.is_solved {
        <button class="next" on.click={navigation.choose_next()}>
          "Next puzzle"<Icon name={icons.arrow_right}/>
        </button>
      }
    </div>
  </section>
}
