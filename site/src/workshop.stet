// The edits that a player can make in the workshop. The game holds the design, and rides it.
import browser
import widgets/toasts
import ./design { Design, par_in }
import ./fault { Fault }
import ./game
import ./layout { Layout }
import ./undoing { Move }
import ./words { reason_against }

// Whether anything has been refused since the latest press began. A press that takes the focus from
// a field is what ends its entry, and the player meant it for that number, not for the old one.
pub var is_press_refused = false

// These listen at the window, since an entry ends before any of the page's handlers hears the
// press. A finger's begins as it comes over the page, which is when the yard takes the focus.
task hear_presses {
  window.on_pointerdown(
    event => if event.pointer_type != "touch" { forget_refusal() },
    capture: true,
  )
  window.on_pointerover(
    event => if event.pointer_type == "touch" { forget_refusal() },
    capture: true,
  )
  await until false
}

pub fn forget_refusal() { @is_press_refused = false }

pub fn rename(name: Str) { redesign(:typing, design => design.with_name(name)) }

pub fn set_par(typed: Str) {
  game.catch_up()
  redesign(:editing, design => design.with_par(par_in(typed)))
}

// Returns false if the edit is refused.
pub fn rearrange(change: fn(edit Layout)) -> ignorable Bool {
  game.catch_up()
  redesign(:editing, design => {
    var layout = copy design.layout
    change(edit layout)
    design.with_layout(layout)
  })
}

fn redesign(move: Move, change: fn(Design) -> Design fails Fault) -> ignorable Bool {
  design = game.design else return false
  edited = change(design) catch fault {
    refuse(fault)
    return false
  }

  if edited != design {
    undoing.begin_move(move)
    game.show_design(edited)
    undoing.record_move()
  }

  true
}

pub fn refuse(fault: Fault) {
  toasts.show(reason_against(fault))
  @is_press_refused = true
}
