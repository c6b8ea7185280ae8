// In practice, the rest of a double click on the chart would be a try at the next cell, so it's
// dropped. A longer sentence may have moved the chart by then, and Stet's own guard against that
// misses a slow or shaky double click. So this hears clicks at the window, whatever they land on.
import browser
import page { Rect }
import ./board { Board }
import ./game
import ./geometry { Point, box_of, with_corner_rounded_down }

// The browser's count of clicks follows the person's own settings, but it starts again if the
// pointer slips, and some browsers don't count taps.
const double_click_time = 500ms

// A click or a tap on a key: where the key was, and the board that the click left.
data Click { key_id: Text, box: Rect, time: MonotonicTime, board: Board }

var latest: Click? = none

pub fn listen() {
  window.on_click(click => drop_if_extra(click), capture: true)
}

// Call this in the click's handler, after its move. The page isn't redrawn until that has ended.
pub fn note_click(key_id: Str) {
  @latest = Click { key_id, box: box_of(key_id), time: Clock.monotonic(), board: game.board }
}

fn drop_if_extra(event: MouseEvent) {
  if @latest is some(earlier) and is_extra(event, earlier) {
    event.prevent_default()
    event.stop_propagation()
    @latest = Click { ..earlier, time: Clock.monotonic() }
  } else {
    // Any other click ends the run, so the same letter then counts again at once.
    @latest = none
  }
}

// A click that comes from a key has no count.
fn is_extra(event: MouseEvent, earlier: Click) -> Bool {
  is_quick = event.detail > 1 or Clock.monotonic() - earlier.time < double_click_time
  if event.detail == 0 or not is_quick or game.board != earlier.board { return false }
  is_on_key = event.target?.as<Element>()?.closest("#{earlier.key_id}") is not none

  // The browser rounds a click's position down to whole pixels.
  pointer = Point { x: event.client_x, y: event.client_y }
  is_on_key or pointer.is_in(with_corner_rounded_down(earlier.box))
}
