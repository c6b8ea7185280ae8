// The two rows of buttons that the pieces move between.
import browser
import ./board { side_of }
import ./braille { Side }
import ./game
import ./pieces { Pieces, Threads }
import ./presses
import ./toolbar { Toolbar }
import ./wording

pub view Rows() {
  <div
    id="rows"
    class="rows"
    on.mount={window.on_blur(_ => presses.give_up_all())}
    on.pointermove={presses.follow(event)}
    on.pointerup={presses.release(event)}
    on.pointercancel={presses.end(event.id)}
    on.lostpointercapture={presses.end(event.id)}
  >
    <Toolbar class="places" name="piece" count={game.board.pieces.size} aria-label="Columns">
      view item(piece, tabindex) { <Home piece={piece} tabindex={tabindex}/> }
    </Toolbar>
    <Threads board={game.board}/>
    <Toolbar class="places" name="slot" count={game.board.slots.size} aria-label="New cells">
      view item(slot, tabindex) { <Slot slot={slot} tabindex={tabindex}/> }
    </Toolbar>
    <Pieces board={game.board} held={presses.held}/>
  </div>
}

// A button in either row, by which its piece is pressed. An empty slot has none.
view Place(id: HtmlName, side: Side, piece: Size?, children: view(), ...button) {
  <button
    id={id}
    class="plain place {side.name}"
    on.click={presses.click(piece else return, event)}
    on.pointerdown={presses.begin(piece else return, id, event)}
    // Having this handler makes the button follow its pointer anywhere. The moves bubble to `Rows`.
    on.pointermove={}
    ...
  >
    children()
  </button>
}

// The place that a piece was cut from.
view Home(piece: Size, ...button) {
  live preview = game.board.preview(piece)?.capital()
  live outcome = @preview.map(letter => ", makes {letter}") else ""
  live description = wording.column(game.board.pieces[piece], side_of(piece)) + @outcome

  <Place
    id="piece-{piece}"
    side={side_of(piece)}
    piece={piece}
    aria-label="Column {piece + 1}: {@description}"
    aria-pressed={game.board.slot_of(piece) is not none}
    data-tip={@description}
    on.keydown.down.prevent={Window.focus("slot-{piece}")}
    ...
  >
    if @preview is some(letter) { <span class="preview">{letter}</span> }
  </Place>
}

view Slot(slot: Size, ...button) {
  live side = side_of(slot)
  live description = game.board.column_in(slot).map(column => wording.column(column, @side))

  <Place
    id="slot-{slot}"
    side={@side}
    piece={game.board.slots[slot]}
    class.next={game.board.first_gap() == slot}
    aria-label="Cell {slot / 2 + 1}, {@side.name}: {@description else "empty"}"
    aria-disabled={@description is none}
    data-tip={@description}
    on.keydown.up.prevent={Window.focus("piece-{slot}")}
    ...
  />
}
