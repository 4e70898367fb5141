// The shelf that's saved in the browser, and the ways on and off it.
import router
import storage
import widgets/dialog
import ./design { Design }
import ./game
import ./link { design_in }
import ./made { Made }
import ./shelf { Shelf, ShelfIsFull, shelf_from }
import ./tile { Tile }

live saved_shelf = storage.slot("shelf", Shelf(), from_text: shelf_from)
pub live shelf = @saved_shelf.value

// Why the last yard wasn't shelved, until the player has read that.
pub type Refusal = shelf_is_full | bad_link
pub var refusal: Refusal? = none

pub fn dismiss_refusal() { @refusal = none }

pub fn keep() {
  work = game.design else return
  made = Made.of(work) else return

  // If the shelf couldn't be saved, the workshop has the only copy that will outlast this tab.
  if shelve_and_open(made) and not @saved_shelf.has_failed { game.clear_work(work) }
}

// The page has no other use for a fragment, so any that isn't a yard is a damaged link.
task open_link {
  restart on router.fragment()

  fragment = router.fragment()
  if fragment.is_empty() { return }

  // If the link stayed in the address, a reload would bring back a yard that had been removed.
  router.replace("/")
  if design_in(fragment) is some(design) and Made.of(design) is some(made) {
    _ = shelve_and_open(made)
  } else {
    @refusal = :bad_link
  }
}

fn shelve_and_open(made: Made) -> Bool {
  is_new = @saved_shelf.change(it => it.add(made)) catch ShelfIsFull(_) {
    @refusal = :shelf_is_full
    return false
  }

  // A tab that hadn't heard of this yard's removal may have saved a ride there since.
  if is_new { game.forget_ride(made.level.id) }
  @refusal = none
  game.enter(made.level)
  game.hide_hint()
  Window.scroll_to("top")
  true
}

pub fn hang(id: Str, tile: Tile) { @saved_shelf.change(it => it.hang(id, tile)) }

pub action edit_copy(made: Made) {
  skip if running

  work = game.newest_work()
  if work != Design() and work != made.design {
    detail = "The workshop has other work, which a copy of “{made.design.name}” would replace."
    if not await dialog.confirm(
      "Replace your work?",
      detail: detail,
      accept: "Replace it",
      is_destructive: true,
    ) {
      return
    }
  }

  game.replace_work(made.design)
  Window.scroll_to("top")
}

pub action ask_to_remove(made: Made) {
  skip if running

  detail = "Its tile and its unfinished ride go with it."
  if await dialog.confirm(
    "Remove “{made.design.name}”?",
    detail: detail,
    accept: "Remove it",
    is_destructive: true,
  ) {
    remove(made.level.id)
  }
}

pub fn remove(id: Str) {
  @saved_shelf.change(it => it.remove(id))
  game.forget_ride(id)
}
