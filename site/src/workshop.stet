// The edits that a player can make in the workshop. The game holds the work, and rides it.
import widgets/toasts
import ./design { BadPar, par_in }
import ./game
import ./layout { Fault, Layout }
import ./words { par_limits, reason_against }

pub fn rename(name: Str) {
  design = game.design else return
  game.redesign(design.with_name(name), :typed) catch fault { refuse(fault) }
}

pub fn set_par(typed: Str) {
  game.catch_up()
  design = game.design else return
  game.redesign(design.with_par(par_in(typed)), :single) catch BadPar(_) { toasts.show(par_limits) }
}

// Returns false if the edit is refused.
pub fn rearrange(change: fn(edit Layout)) -> ignorable Bool {
  game.catch_up()
  design = game.design else return false
  var layout = copy design.layout
  change(edit layout)
  game.redesign(design.with_layout(layout), :single) catch fault {
    refuse(fault)
    return false
  }

  true
}

pub fn refuse(fault: Fault) { toasts.show(reason_against(fault)) }
