// The shelf that's saved in the browser, and the ways on and off it.
import router
import storage
import widgets/dialog
import ./design { Design }
import ./game
import ./hints
import ./link { design_in }
import ./made { Made }
import ./saved_drafts
import ./saved_work
import ./shelf { Shelf, ShelfIsFull, shelf_from }
import ./tile { Tile }
import ./turns { take_turn }
import ./yards

const shelf_key = "shelf"

// Every change to this is made in a turn, since links may open in several tabs at once.
live saved_shelf = storage.slot(shelf_key, Shelf(), from_text: shelf_from)
pub live shelf = @saved_shelf.value

// Why the last yard wasn't shelved, until the player has read that.
pub type Refusal = shelf_is_full | bad_link
pub var refusal: Refusal? = none

pub fn dismiss_refusal() { @refusal = none }

pub action keep() {
  skip if running

  design = game.design else return
  made = Made.of(design) else return

  await take_turn(shelf_key, () => {
    // If the shelf couldn't be saved, the workshop has the only copy that will outlast this tab.
    if shelve_and_open(made) and not @saved_shelf.has_failed { saved_work.clear(design) }
  })
}

// The page has no other use for a fragment, so any that isn't a yard is a damaged link.
task hear_links {
  restart on router.fragment()

  if not router.fragment().is_empty() { open_link(router.fragment()) }
}

action open_link(fragment: Text) {
  queue if running

  if design_in(fragment) is some(design) and Made.of(design) is some(made) {
    await take_turn(shelf_key, () => {
      _ = shelve_and_open(made)
      take_from_address(fragment)
    })
  } else {
    @refusal = :bad_link
    take_from_address(fragment)
  }
}

// A link stays there while it waits, so that a reload tries it again. If it stayed any longer, a
// reload would bring back a yard that had been removed.
fn take_from_address(fragment: Str) {
  if router.fragment() == fragment { router.replace("/") }
}

fn shelve_and_open(made: Made) -> Bool {
  is_new = @saved_shelf.change(it => it.add(made)) catch ShelfIsFull(_) {
    @refusal = :shelf_is_full
    return false
  }

  // A tab that hadn't heard of this yard's removal may have saved a ride there since.
  if is_new { saved_drafts.forget(made.level.id) }
  @refusal = none
  yards.open(made.level)
  hints.hide()
  true
}

pub action hang(id: Text, tile: Tile) {
  queue if running

  await take_turn(shelf_key, () => @saved_shelf.change(it => it.hang(id, tile)))
}

pub action edit_copy(made: Made) {
  skip if running

  saved_work.read_again()
  if saved_work.work != Design() and saved_work.work != made.design {
    detail = "The workshop has other work, which a copy of “{made.design.name}” would replace."
    if not await dialog.confirm(
      "Replace your work?",
      detail: detail,
      accept: "Replace it",
      is_destructive: true,
    ) {
      return
    }
  }

  saved_work.replace_with(made.design)
  yards.open_workshop()
}

pub action ask_to_remove(made: Made) {
  skip if running

  detail = "Its tile and its unfinished ride go with it."
  if await dialog.confirm(
    "Remove “{made.design.name}”?",
    detail: detail,
    accept: "Remove it",
    is_destructive: true,
  ) {
    await remove(made.level.id)
  }
}

pub fn remove(id: Str) {
  await take_turn(shelf_key, () => {
    @saved_shelf.change(it => it.remove(id))
    saved_drafts.forget(id)
  })
}
