// A row of buttons that's one stop for Tab, and in which the arrow keys move.
import widgets/list_keys
import ./keys { has_modifier }

// The buttons' ids are the name and their position, as in "piece-3". Each is told its position and
// its tabindex.
pub view Toolbar(name: Str, count: Size, item: view(Size, Int), ...div) {
  var last_focused: Size = 0

  live current: Size = if @last_focused < count { @last_focused } else { 0 }

  fn move_focus(event: KeyEvent) {
    if has_modifier(event) { return }
    move = list_keys.move_for(event.key, :row) else return
    next = list_keys.item_after(move, @current, count, :wrap, _ => true) else return
    event.prevent_default()
    event.stop_propagation()
    Window.focus("{name}-{next}")
  }

  <div role="toolbar" on.keydown={move_focus(event)} ...>
    for position in 0..count {
      <span style.display="contents" on.focusin={@last_focused = position}>
        item(position, if position == @current { 0 } else { -1 })
      </span>
    }
  </div>
}
