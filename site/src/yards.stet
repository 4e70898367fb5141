// Opening a yard or the workshop, and keeping what's open in step with its save.
import ./game
import ./hints
import ./level { Level }
import ./saved_drafts
import ./saved_wall
import ./saved_work
import ./shelving
import ./tiles
import ./undoing

// This goes up whenever a yard is opened, or the workshop shows work from its save.
pub var opening_count = 0

// Between moves, the workshop shows exactly the work that's saved, whichever tab saved it.
tested claim if game.design is some(shown) and game.is_between_moves { shown == saved_work.work }

// This tab or another may remove the yard that's open.
live is_removed = game.level.rack == :shelf and shelving.shelf.get(game.level.id) is none

pub fn open(level: Level) {
  tiles.put_away()
  if level != game.level {
    save_progress()
    load_yard(level)
  }

  scroll_to_yard()
}

pub fn open_workshop() {
  if not game.is_in_workshop {
    save_progress()
    saved_work.read_again()
    load_workshop()
  }

  scroll_to_yard()
}

fn scroll_to_yard() { Window.scroll_to("top") }

// The Undo steps go too, since they would bring back what came before the other tab's work.
task follow_other_tabs {
  run while game.is_in_workshop and saved_work.has_news

  load_workshop()
}

task leave_removed_yard {
  run while @is_removed

  load_yard(saved_wall.first_unwon)
}

task save_between_moves {
  run while game.is_between_moves
  restart on game.ride, game.design

  save_progress()
}

fn save_progress() {
  if game.design is some(design) {
    saved_work.save(design)
  } else if not @is_removed {
    saved_drafts.save(game.level.id, game.ride)
  }
}

fn load_yard(level: Level) {
  game.show_yard(level, saved_drafts.load(level))
  begin_visit()
}

fn load_workshop() {
  game.show_design(saved_work.load())
  begin_visit()
}

// Nothing carries over from what was open before.
fn begin_visit() {
  @opening_count += 1
  undoing.forget_all_moves()
  hints.hide()
  tiles.put_away()
}
