// The two rows of buttons that the pieces move between.
import browser
import page
import extra/sortable/dragging
import ./board { side_of }
import ./game
import ./keys
import ./pieces { Held, Pieces, Threads }
import ./toolbar { Toolbar }
import ./wording

pub view Rows() {
  // A drag changes only this until it's dropped, so there's nothing to undo if it's interrupted.
  var held: Held? = none

  live drag = dragging.drag<Size>(
    on.lift: lift(value),
    on.follow: if @held is some(held) { carry(held.piece) },
    on.drop: put_down(),
    on.cancel: @held = none,
  )

  fn lift(piece: Size) {
    // The rows take the release, so that it isn't a click.
    @drag.capture_in(document.element("div#rows"))
    Window.focus("piece-{piece}")
    carry(piece)
  }

  fn carry(piece: Size) {
    rows = page.rect("#rows") else return
    @held = Held { piece, x: @drag.pointer.x - rows.x, y: @drag.pointer.y - rows.y }
  }

  fn put_down() {
    dropped = @held.take() else return
    game.move(dropped.piece, slot_near(@drag.pointer))
  }

  fn give_up_drag_or_clear() {
    if @held.take() is none { game.clear() } else { @drag.stop() }
  }

  fn press(piece: Size?, event: PointerEvent) {
    @drag.begin(piece else return, event.handle, on_handle: true)
  }

  <div id="rows" class="rows">
    <keys.Escape on.press={give_up_drag_or_clear()}/>
    <Toolbar class="places" name="piece" count={game.board.pieces.size} aria-label="Columns">
      view item(piece, tabindex) {
        <Home piece={piece} tabindex={tabindex} on.pointerdown={press(piece, event)}/>
      }
    </Toolbar>
    <Threads board={game.board}/>
    <Toolbar class="places" name="slot" count={game.board.slots.size} aria-label="New cells">
      view item(slot, tabindex) {
        <Slot
          slot={slot}
          tabindex={tabindex}
          on.pointerdown={press(game.board.slots[slot], event)}
        />
      }
    </Toolbar>
    <Pieces board={game.board} held={@held}/>
  </div>
}

// A piece is held by its middle, so it's over a slot before the pointer is.
fn slot_near(pointer: dragging.Point) -> Size? {
  for slot in 0..game.board.slots.size {
    box = page.rect("#slot-{slot}") else panic("a slot isn't drawn")
    is_level = (pointer.y - box.y - box.height / 2).abs() < box.height * 0.8
    if is_level and box.x <= pointer.x < box.x + box.width { return slot }
  }

  none
}

// The place that a piece was cut from.
view Home(piece: Size, ...button) {
  live preview = game.board.preview(piece)?.capital()
  live outcome = @preview.map(letter => ", makes {letter}") else ""
  live description = wording.column(game.board.pieces[piece], side_of(piece)) + @outcome

  <button
    id="piece-{piece}"
    class="plain place {side_of(piece).name}"
    aria-label="Column {piece + 1}: {@description}"
    aria-pressed={game.board.slot_of(piece) is not none}
    data-tip={@description}
    on.keydown.down.prevent={Window.focus("slot-{piece}")}
    on.click={game.toggle(piece)}
    ...
  >
    if @preview is some(letter) { <span class="preview">{letter}</span> }
  </button>
}

view Slot(slot: Size, ...button) {
  live side = side_of(slot)
  live description = game.board.column_in(slot).map(column => wording.column(column, @side))

  <button
    id="slot-{slot}"
    class="plain place {@side.name}"
    class.next={game.board.first_gap() == slot}
    aria-label="Cell {slot / 2 + 1}, {@side.name}: {@description else "empty"}"
    aria-disabled={@description is none}
    data-tip={@description}
    on.keydown.up.prevent={Window.focus("piece-{slot}")}
    on.click={if game.board.slots[slot] is some(piece) { game.toggle(piece) }}
    ...
  ></button>
}
