// The edits that a player can make in the workshop. The game holds the design, and rides it.
import browser
import widgets/toasts
import ./design { BadPar, Design, par_in }
import ./game
import ./layout { Fault, Layout }
import ./undoing { Move }
import ./words { needs_centimeters, par_limits, reason_against }

// Whether anything has been refused since the latest press began. A press that takes the focus from
// a field is what ends its entry, and the player meant it for that number, not for the old one.
pub var is_press_refused = false

// These listen at the window, since an entry ends before any of the page's handlers hears the
// press. A finger's begins as it comes over the page, which is when the yard takes the focus.
task hear_presses {
  window.on_pointerdown(
    event => if event.pointer_type != "touch" { forget_refusal() },
    capture: true,
  )
  window.on_pointerover(
    event => if event.pointer_type == "touch" { forget_refusal() },
    capture: true,
  )
  await until false
}

pub fn forget_refusal() { @is_press_refused = false }

pub fn rename(name: Str) {
  design = game.design else return
  redesign(design.with_name(name), :typing) catch fault { refuse(fault) }
}

pub fn set_par(typed: Str) {
  game.catch_up()
  design = game.design else return
  redesign(design.with_par(par_in(typed)), :editing) catch BadPar(_) { give_reason(par_limits) }
}

// Returns none if the entry is refused.
pub fn centimeters_in(typed: Str, field: Str) -> Int? {
  amount = typed.to_int()
  if amount is none { give_reason(needs_centimeters(field)) }
  amount
}

// Returns false if the edit is refused.
pub fn rearrange(change: fn(edit Layout)) -> ignorable Bool {
  game.catch_up()
  design = game.design else return false
  var layout = copy design.layout
  change(edit layout)
  redesign(design.with_layout(layout), :editing) catch fault {
    refuse(fault)
    return false
  }

  true
}

fn redesign(edited: Design, move: Move) {
  if game.design == edited { return }
  undoing.begin_move(move)
  game.show_design(edited)
  undoing.record_move()
}

pub fn refuse(fault: Fault) { give_reason(reason_against(fault)) }

fn give_reason(reason: Str) {
  toasts.show(reason)
  @is_press_refused = true
}
