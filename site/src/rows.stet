// The two rows of buttons that the pieces move between.
import browser
import page
import extra/sortable/dragging
import ./board { side_of }
import ./game
import ./keys
import ./pieces { Held, Pieces, Threads }
import ./toolbar { Toolbar }
import ./wording

// A press on a piece, in the place that has this id.
data Press { piece: Size, place: Text }

pub view Rows() {
  // A drag changes only these until it's dropped, so there's nothing to undo if it's interrupted.
  var press: Press? = none
  var held: Held? = none

  // A press can be a click until it leaves its place, is given up or has moved its piece.
  var can_click = true

  // This takes over from the browser's click after a few pixels, which may be only a slip.
  live drag = dragging.drag<Size>(
    on.lift: lift(),
    on.follow: follow(),
    on.drop: put_down(),
    on.cancel: end_press(),
  )

  fn begin_press(piece: Size?, place: Str, event: PointerEvent) {
    if piece is some(pressed) and @drag.begin(pressed, event.handle, on_handle: true) {
      @press = Press { piece: pressed, place }
      @can_click = true
    }
  }

  fn lift() {
    @drag.capture_in(document.element("div#rows"))
    follow()
  }

  // This hears every move, since a press at a place's edge can leave it before anything is lifted.
  fn notice_leaving() {
    if @drag.is_pressed and @press is some(press) and not is_over(press.place, @drag.pointer) {
      @can_click = false
    }
  }

  fn follow() {
    notice_leaving()
    if not @can_click and @press is some(press) { carry(press.piece) }
  }

  fn carry(piece: Size) {
    if @held is none { Window.focus("piece-{piece}") }
    rows = page.rect("#rows") else return
    @held = Held { piece, x: @drag.pointer.x - rows.x, y: @drag.pointer.y - rows.y }
  }

  fn put_down() {
    piece = @press?.piece else return
    if @can_click { game.toggle(piece) } else { game.move(piece, slot_near(@drag.pointer)) }
    end_press()
  }

  fn end_press() {
    @press = none
    @held = none
    @can_click = false
  }

  fn give_up_press_or_clear() {
    if not @drag.is_pressed { return game.clear() }
    @drag.stop()
    end_press()
  }

  // The browser may send its own click after a press that has ended. One from a key has no count.
  fn click(piece: Size?, event: PointerEvent) {
    if event.click_count > 0 and not replace(edit @can_click, true) { return }
    game.toggle(piece else return)
  }

  <div id="rows" class="rows" on.mount={window.on_pointermove(_ => notice_leaving())}>
    <keys.Escape on.press={give_up_press_or_clear()}/>
    <Toolbar class="places" name="piece" count={game.board.pieces.size} aria-label="Columns">
      view item(piece, tabindex) {
        <Home
          piece={piece}
          tabindex={tabindex}
          on.pointerdown={begin_press(piece, "piece-{piece}", event)}
          on.click={click(piece, event)}
        />
      }
    </Toolbar>
    <Threads board={game.board}/>
    <Toolbar class="places" name="slot" count={game.board.slots.size} aria-label="New cells">
      view item(slot, tabindex) {
        <Slot
          slot={slot}
          tabindex={tabindex}
          on.pointerdown={begin_press(game.board.slots[slot], "slot-{slot}", event)}
          on.click={click(game.board.slots[slot], event)}
        />
      }
    </Toolbar>
    <Pieces board={game.board} held={@held}/>
  </div>
}

fn is_over(place: Str, pointer: dragging.Point) -> Bool {
  box = page.rect("#{place}") else panic("a place isn't drawn")
  box.x <= pointer.x < box.x + box.width and box.y <= pointer.y < box.y + box.height
}

// A piece is held by its middle, so it's over a slot before the pointer is.
fn slot_near(pointer: dragging.Point) -> Size? {
  for slot in 0..game.board.slots.size {
    box = page.rect("#slot-{slot}") else panic("a slot isn't drawn")
    is_level = (pointer.y - box.y - box.height / 2).abs() < box.height * 0.8
    if is_level and box.x <= pointer.x < box.x + box.width { return slot }
  }

  none
}

// The place that a piece was cut from.
view Home(piece: Size, ...button) {
  live preview = game.board.preview(piece)?.capital()
  live outcome = @preview.map(letter => ", makes {letter}") else ""
  live description = wording.column(game.board.pieces[piece], side_of(piece)) + @outcome

  <button
    id="piece-{piece}"
    class="plain place {side_of(piece).name}"
    aria-label="Column {piece + 1}: {@description}"
    aria-pressed={game.board.slot_of(piece) is not none}
    data-tip={@description}
    on.keydown.down.prevent={Window.focus("slot-{piece}")}
    ...
  >
    if @preview is some(letter) { <span class="preview">{letter}</span> }
  </button>
}

view Slot(slot: Size, ...button) {
  live side = side_of(slot)
  live description = game.board.column_in(slot).map(column => wording.column(column, @side))

  <button
    id="slot-{slot}"
    class="plain place {@side.name}"
    class.next={game.board.first_gap() == slot}
    aria-label="Cell {slot / 2 + 1}, {@side.name}: {@description else "empty"}"
    aria-disabled={@description is none}
    data-tip={@description}
    on.keydown.up.prevent={Window.focus("piece-{slot}")}
    ...
  ></button>
}
