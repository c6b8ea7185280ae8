// The rules for a press on a piece, by mouse or finger. Each is one click, one drag or nothing.
import ./game
import ./geometry { Point, box_of }
import ./pieces { Held }

const shortest_drag = 5.0  // In pixels.

// The browser's own click comes sooner than this after the press that it's for.
const click_delay_ms = 1000.0

// A press on a piece, in the place that has this id. It's a click until it has left that place, and
// a drag once it has also gone far enough.
data Press { piece: Size, place: Text, start: Point, has_left: Bool = false, is_far: Bool = false }

// The one press that's carrying its piece.
data Drag { pointer_id: Int, held: Held }

// A press changes only these until it's let go, so there's nothing to undo if it's interrupted.
var presses = Map<Int, Press>()  // By their pointers' ids.
var drag: Drag? = none

var last_release: F64? = none

pub live is_any_under_way = not @presses.is_empty()
pub live held = @drag?.held

pub fn begin(piece: Size, place: Str, event: PointerEvent) {
  if event.button == 0 and @drag is none {
    @presses[event.id] = Press { piece, place, start: point_of(event) }
  }
}

pub fn follow(event: PointerEvent) {
  var press = @presses.get(event.id) else return
  pointer = point_of(event)
  if not pointer.is_in(box_of(press.place)) { press.has_left = true }
  if press.start.distance_to(pointer) >= shortest_drag { press.is_far = true }
  @presses[event.id] = press
  if not (press.has_left and press.is_far) { return }
  if @drag is none or @drag?.pointer_id == event.id {
    carry(press.piece, event)
  } else {
    end(event.id)
  }
}

fn carry(piece: Size, event: PointerEvent) {
  if @drag is none { Window.focus("piece-{piece}") }
  @drag = Drag { pointer_id: event.id, held: Held { piece, x: event.x, y: event.y } }
}

pub fn release(event: PointerEvent) {
  @last_release = event.time_stamp
  press = copy @presses.get(event.id) else return
  if @drag?.pointer_id == event.id {
    game.move(press.piece, slot_near(point_of(event)))
  } else if @drag is none and not press.has_left {
    game.toggle(press.piece)
  }

  end(event.id)
}

// The browser sends no click while two fingers are down, so a press counts at its release, and a
// click that follows doesn't. That leaves those from a key, which have no count, or a screen
// reader.
pub fn click(piece: Size, event: PointerEvent) {
  follows_release = @last_release is some(time) and event.time_stamp - time < click_delay_ms
  if event.click_count == 0 or not follows_release { game.toggle(piece) }
}

pub fn end(pointer_id: Int) {
  _ = @presses.swap_remove(pointer_id)
  if @drag?.pointer_id == pointer_id { @drag = none }
}

pub fn give_up_all() {
  @presses = Map()
  @drag = none
}

// Back can change the puzzle in the middle of a press, whose piece is then gone.
task start_afresh_in_each_puzzle {
  restart on game.puzzle.start

  give_up_all()
  @last_release = none
}

fn point_of(event: PointerEvent) -> Point { Point { x: event.client_x, y: event.client_y } }

// A piece is held by its middle, so it's over a slot before the pointer is.
fn slot_near(pointer: Point) -> Size? {
  for slot in 0..game.board.slots.size {
    box = box_of("slot-{slot}")
    is_level = (pointer.y - box.y - box.height / 2).abs() < box.height * 0.8
    if is_level and box.x <= pointer.x < box.x + box.width { return slot }
  }

  none
}
