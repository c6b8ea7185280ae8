// The two rows of buttons that the pieces move between.
import ./board { side_of }
import ./game
import ./pieces { Pieces, Threads }
import ./toolbar { Toolbar }
import ./wording

pub view Rows() {
  <div class="rows">
    <Toolbar class="places" name="piece" count={game.board.pieces.size} aria-label="Columns">
      view item(piece, tabindex) { <Home piece={piece} tabindex={tabindex}/> }
    </Toolbar>
    <Threads board={game.board}/>
    <Toolbar class="places" name="slot" count={game.board.slots.size} aria-label="New cells">
      view item(slot, tabindex) { <Slot slot={slot} tabindex={tabindex}/> }
    </Toolbar>
    <Pieces board={game.board}/>
  </div>
}

// The place that a piece was cut from.
view Home(piece: Size, tabindex: Int) {
  live description = wording.column(game.board.pieces[piece], side_of(piece))
  live preview = game.board.preview(piece)?.capital()

  <button
    id="piece-{piece}"
    class="plain place {side_of(piece).name}"
    aria-label="Column {piece + 1}: {@description}{@preview.map(letter => ", makes {letter}") else ""}"
    aria-pressed={game.board.slot_of(piece) is not none}
    data-tip={@description}
    tabindex={tabindex}
    on.keydown.down.prevent={Window.focus("slot-{piece}")}
    on.click={game.toggle(piece)}
  >
    if @preview is some(letter) { <span class="preview">{letter}</span> }
  </button>
}

view Slot(slot: Size, tabindex: Int) {
  live side = side_of(slot)
  live description = game.board.column_in(slot).map(column => wording.column(column, @side))

  <button
    id="slot-{slot}"
    class="plain place {@side.name}"
    class.next={game.board.first_gap() == slot}
    aria-label="Cell {slot / 2 + 1}, {@side.name}: {@description else "empty"}"
    aria-disabled={@description is none}
    data-tip={@description}
    tabindex={tabindex}
    on.keydown.up.prevent={Window.focus("piece-{slot}")}
    on.click={if game.board.slots[slot] is some(piece) { game.toggle(piece) }}
  ></button>
}
