// A button that Enter presses once, however long it's held. A plain one is pressed at every repeat.

// `on.press` is told whether the press was by a mouse or a finger.
pub view OnceButton(on.press: Bool, children: view(), ...button) {
  <button
    on.click={on.press(event.click_count > 0)}
    on.keydown.enter.prevent={if not event.repeat { on.press(false) }}
    ...
  >
    children()
  </button>
}
