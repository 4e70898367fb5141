// Refusals in the workshop, and the press that comes straight from one.
//
// A press outside a field ends its entry, and the player meant that press for the number that they
// typed. So if the number is refused, the press mustn't act on the old one. It goes in this order.
//
// 1. The press begins, and `begin_press` forgets any earlier refusal.
// 2. The entry ends. A mouse's press does that by itself. `end_by_finger` does it for a finger on
//    the yard, and `EntryButton` for any other click.
// 3. The field's handler takes the number, or else calls `refuse`.
// 4. The press acts, unless it needs a field's number and `is_press_refused`. Those that need one
//    are an `EntryButton`'s, and one on the yard that would lay a bowl.
import browser
import widgets/toasts
import ./fault { Fault }
import ./uncovered_button { UncoveredButton }
import ./words { reason_against }

// Whether anything has been refused since the latest press began.
pub var is_press_refused = false

fn begin_press() { @is_press_refused = false }

// These listen at the window, since an entry ends before any of the page's handlers hears the
// press. A finger's begins as it comes over the page, which is just before `end_by_finger`.
task hear_presses {
  window.on_pointerdown(event => if event.pointer_type != "touch" { begin_press() }, capture: true)
  window.on_pointerover(event => if event.pointer_type == "touch" { begin_press() }, capture: true)
  await until false
}

// For a finger that has just come over the yard. Unlike a mouse, it would leave the focus in a
// field, whose entry would then count too late.
pub fn end_by_finger(yard: HTMLElement) { yard.focus(prevent_scroll: true) }

pub fn refuse(fault: Fault) {
  toasts.show(reason_against(fault))
  @is_press_refused = true
}

// A button that acts on what the fields show, unless its press ended an entry that was refused.
pub view EntryButton(children: view(), on.press, ...UncoveredButton) {
  <UncoveredButton
    ...
    on.click={
      // A click by a key or a screen reader has no pointer, and may leave the focus in a field.
      if event.click_count == 0 { begin_press() }
      document.query_selector("input:focus")?.as<HTMLElement>()?.blur()
      await next_draw()

      // A refusal costs one click, however the next one comes.
      was_refused = replace(edit @is_press_refused, false)
      if not was_refused { await on.press() }
    }
  >
    children()
  </UncoveredButton>
}
