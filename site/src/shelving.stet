// The shelf that's saved in the browser, and the ways on and off it.
import router
import storage
import ./game
import ./link { design_in }
import ./made { Made }
import ./shelf { Shelf, ShelfIsFull, shelf_from }
import ./tile { Tile }

live saved_shelf = storage.slot("shelf", Shelf(), from_text: shelf_from)
pub live shelf = @saved_shelf.value

// Why the last yard wasn't shelved, until the player has read that.
pub type Refusal = shelf_is_full | bad_link
pub var refusal: Refusal? = none

pub fn dismiss_refusal() { @refusal = none }

pub fn keep() {
  work = game.design else return
  made = Made.of(work) else return

  // If the shelf couldn't be saved, the workshop has the only copy that will outlast this tab.
  if shelve_and_open(made) and not @saved_shelf.has_failed { game.clear_work(work) }
}

// The page has no other use for a fragment, so any that isn't a yard is a damaged link.
task open_link {
  restart on router.fragment()

  fragment = router.fragment()
  if fragment.is_empty() { return }

  // If the link stayed in the address, a reload would bring back a yard that had been removed.
  router.replace("/")
  if design_in(fragment) is some(design) and Made.of(design) is some(made) {
    _ = shelve_and_open(made)
  } else {
    @refusal = :bad_link
  }
}

fn shelve_and_open(made: Made) -> Bool {
  @saved_shelf.change(it => it.add(made)) catch ShelfIsFull(_) {
    @refusal = :shelf_is_full
    return false
  }

  @refusal = none
  game.enter(made.level)
  game.hide_hint()
  Window.scroll_to("top")
  true
}

pub fn hang(id: Str, tile: Tile) { @saved_shelf.change(it => it.hang(id, tile)) }
