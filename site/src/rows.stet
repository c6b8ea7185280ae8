// The two rows of buttons that the pieces move between.
import browser
import page
import ./board { side_of }
import ./game
import ./keys
import ./pieces { Held, Pieces, Threads }
import ./toolbar { Toolbar }
import ./wording

const shortest_drag = 5.0  // In pixels.

// The browser's own click comes sooner than this after the press that it's for.
const click_delay_ms = 1000.0

// In pixels from the window's top left corner.
data Point { x: F64, y: F64 }

// A press on a piece, in the place that has this id. It's a click until it has left that place, and
// a drag once it has also gone far enough.
data Press { piece: Size, place: Text, start: Point, has_left: Bool = false, is_far: Bool = false }

// The one press that's carrying its piece.
data Drag { pointer_id: Int, held: Held }

pub view Rows() {
  // A press changes only these until it's let go, so there's nothing to undo if it's interrupted.
  var presses = Map<Int, Press>()  // By their pointers' ids.
  var drag: Drag? = none

  var last_release: F64? = none

  fn begin_press(piece: Size?, place: Str, event: PointerEvent) {
    if piece is some(pressed) and event.button == 0 and @drag is none {
      @presses[event.id] = Press { piece: pressed, place, start: point_of(event) }
    }
  }

  fn follow(event: PointerEvent) {
    var press = @presses.get(event.id) else return
    pointer = point_of(event)
    if not is_over(press.place, pointer) { press.has_left = true }
    if distance(press.start, pointer) >= shortest_drag { press.is_far = true }
    @presses[event.id] = press
    if not (press.has_left and press.is_far) { return }
    if @drag is none or @drag?.pointer_id == event.id {
      carry(press.piece, event)
    } else {
      end_press(event.id)
    }
  }

  fn carry(piece: Size, event: PointerEvent) {
    if @drag is none { Window.focus("piece-{piece}") }
    @drag = Drag { pointer_id: event.id, held: Held { piece, x: event.x, y: event.y } }
  }

  fn release(event: PointerEvent) {
    @last_release = event.time_stamp
    press = copy @presses.get(event.id) else return
    if @drag?.pointer_id == event.id {
      game.move(press.piece, slot_near(point_of(event)))
    } else if @drag is none and not press.has_left {
      game.toggle(press.piece)
    }

    end_press(event.id)
  }

  fn end_press(pointer_id: Int) {
    _ = @presses.swap_remove(pointer_id)
    if @drag?.pointer_id == pointer_id { @drag = none }
  }

  fn give_up_presses() {
    @presses = Map()
    @drag = none
  }

  // The browser sends no click while two fingers are down, so a press counts at its release, and a
  // click that follows doesn't. That leaves those from a key, which have no count, or a screen
  // reader.
  fn click(piece: Size?, event: PointerEvent) {
    follows_release = @last_release is some(time) and event.time_stamp - time < click_delay_ms
    if event.click_count > 0 and follows_release { return }
    game.toggle(piece else return)
  }

  // A place's empty `on.pointermove` makes it follow its pointer anywhere, and the events bubble
  // here.
  <div
    id="rows"
    class="rows"
    on.mount={window.on_blur(_ => give_up_presses())}
    on.pointermove={follow(event)}
    on.pointerup={release(event)}
    on.pointercancel={end_press(event.id)}
    on.lostpointercapture={end_press(event.id)}
  >
    <keys.Escape on.press={if @presses.is_empty() { game.clear() } else { give_up_presses() }}/>
    <Toolbar class="places" name="piece" count={game.board.pieces.size} aria-label="Columns">
      view item(piece, tabindex) {
        <Home
          piece={piece}
          tabindex={tabindex}
          on.pointerdown={begin_press(piece, "piece-{piece}", event)}
          on.pointermove={}
          on.click={click(piece, event)}
        />
      }
    </Toolbar>
    <Threads board={game.board}/>
    <Toolbar class="places" name="slot" count={game.board.slots.size} aria-label="New cells">
      view item(slot, tabindex) {
        <Slot
          slot={slot}
          tabindex={tabindex}
          on.pointerdown={begin_press(game.board.slots[slot], "slot-{slot}", event)}
          on.pointermove={}
          on.click={click(game.board.slots[slot], event)}
        />
      }
    </Toolbar>
    <Pieces board={game.board} held={@drag?.held}/>
  </div>
}

fn point_of(event: PointerEvent) -> Point { Point { x: event.client_x, y: event.client_y } }

fn distance(from: Point, to: Point) -> F64 { (to.x - from.x).hypot(to.y - from.y) }

fn is_over(place: Str, pointer: Point) -> Bool {
  box = page.rect("#{place}") else panic("a place isn't drawn")
  box.x <= pointer.x < box.x + box.width and box.y <= pointer.y < box.y + box.height
}

// A piece is held by its middle, so it's over a slot before the pointer is.
fn slot_near(pointer: Point) -> Size? {
  for slot in 0..game.board.slots.size {
    box = page.rect("#slot-{slot}") else panic("a slot isn't drawn")
    is_level = (pointer.y - box.y - box.height / 2).abs() < box.height * 0.8
    if is_level and box.x <= pointer.x < box.x + box.width { return slot }
  }

  none
}

// The place that a piece was cut from.
view Home(piece: Size, ...button) {
  live preview = game.board.preview(piece)?.capital()
  live outcome = @preview.map(letter => ", makes {letter}") else ""
  live description = wording.column(game.board.pieces[piece], side_of(piece)) + @outcome

  <button
    id="piece-{piece}"
    class="plain place {side_of(piece).name}"
    aria-label="Column {piece + 1}: {@description}"
    aria-pressed={game.board.slot_of(piece) is not none}
    data-tip={@description}
    on.keydown.down.prevent={Window.focus("slot-{piece}")}
    ...
  >
    if @preview is some(letter) { <span class="preview">{letter}</span> }
  </button>
}

view Slot(slot: Size, ...button) {
  live side = side_of(slot)
  live description = game.board.column_in(slot).map(column => wording.column(column, @side))

  <button
    id="slot-{slot}"
    class="plain place {@side.name}"
    class.next={game.board.first_gap() == slot}
    aria-label="Cell {slot / 2 + 1}, {@side.name}: {@description else "empty"}"
    aria-disabled={@description is none}
    data-tip={@description}
    on.keydown.up.prevent={Window.focus("piece-{slot}")}
    ...
  ></button>
}
