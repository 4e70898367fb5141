// A button that keeps the toasts from covering it.
//
// They come up at the foot of the window, where one would take this button's next press. So when
// it's pressed down there, it sets `data-at-foot`, and style.css moves them to the top.

// Two toasts take this many pixels.
const toast_room = 140

pub view UncoveredButton(children: view(), ...button) {
  var is_at_foot = false

  <button
    ...
    data-at-foot={@is_at_foot}
    on.pointerdown={@is_at_foot = event.client_y > F64(Window.size().1 - toast_room)}
  >
    children()
  </button>
}
