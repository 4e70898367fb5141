// The shelf that's saved in the browser, and the ways on and off it.
import storage
import ./game
import ./made { Made }
import ./shelf { Shelf, ShelfIsFull, shelf_from }
import ./tile { Tile }

live saved_shelf = storage.slot("shelf", Shelf(), from_text: shelf_from)
pub live shelf = @saved_shelf.value

// Why the last yard wasn't shelved, until the player has read that.
pub type Refusal = shelf_is_full
pub var refusal: Refusal? = none

pub fn dismiss_refusal() { @refusal = none }

pub fn keep() {
  work = game.design else return
  made = Made.of(work) else return

  // If the shelf couldn't be saved, the workshop has the only copy that will outlast this tab.
  if shelve_and_open(made) and not @saved_shelf.has_failed { game.clear_work(work) }
}

fn shelve_and_open(made: Made) -> Bool {
  @saved_shelf.change(it => it.add(made)) catch ShelfIsFull(_) {
    @refusal = :shelf_is_full
    return false
  }

  @refusal = none
  game.enter(made.level)
  Window.scroll_to("top")
  true
}

pub fn hang(id: Str, tile: Tile) { @saved_shelf.change(it => it.hang(id, tile)) }
