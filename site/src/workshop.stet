// The edits that a player can make in the workshop. The game holds the design, and rides it.
import ./design { Design, par_in }
import ./entries
import ./fault { Fault }
import ./game
import ./layout { Layout }
import ./undoing { Move }

pub fn rename(name: Str) { redesign(:typing, design => design.with_name(name)) }

pub fn set_par(typed: Str) {
  game.catch_up()
  redesign(:editing, design => design.with_par(par_in(typed)))
}

// Returns false if the edit is refused.
pub fn rearrange(change: fn(edit Layout)) -> ignorable Bool {
  game.catch_up()
  redesign(:editing, design => {
    var layout = copy design.layout
    change(edit layout)
    design.with_layout(layout)
  })
}

fn redesign(move: Move, change: fn(Design) -> Design fails Fault) -> ignorable Bool {
  design = game.design else return false
  edited = change(design) catch fault {
    entries.refuse(fault)
    return false
  }

  if edited != design {
    undoing.begin_move(move)
    game.show_design(edited)
    undoing.record_move()
  }

  true
}
