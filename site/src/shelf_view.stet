// The shelf of made yards.
import browser
import icons { Icon }
import widgets/dialog
import widgets/toasts
import ./game
import ./link { fragment_for }
import ./made { Made }
import ./rack_button { RackButton }
import ./shelf { shelf_size }
import ./shelving { Refusal }
import ./tiles
import ./yards

pub view ShelfView() {
  <nav class="rack shelf" aria-label="Made yards">
    <header>
      <h3>"Your shelf " <small>"{shelving.shelf.places.size} of {shelf_size} yards"</small></h3>
      <button class="small" on.click={yards.open_workshop()}>
        <Icon name={icons.plus}/>"Make a yard"
      </button>
    </header>
    <div>
      for place in shelving.shelf.places key place.made.level.id {
        level = place.made.level
        <RackButton level={level} tile={place.tile} label={level.title}>
          <small>{level.title}</small>
        </RackButton>
      }
    </div>
  </nav>
}

// What can be done with the made yard that's open.
pub view MadeYardButtons(made: Made) {
  var shown_link: Text? = none

  action copy_link() {
    skip if running

    link = "{window.origin}{window.location.pathname}#{fragment_for(made.design)}"
    @shown_link = link
    is_copied = await Clipboard.write(link)
    toasts.show(
      if is_copied {
        "The link is copied."
      } else {
        "This browser wouldn’t copy the link, so copy it by hand."
      }
    )
  }

  <div class="row made">
    <button class="small primary" on.click={copy_link()}>"Copy link"</button>
    <button class="small" on.click={shelving.edit_copy(made)}>"Edit a copy"</button>
    <button class="small" on.click={shelving.ask_to_remove(made)}>"Remove"</button>
    if tiles.hung is not none {
      <button class="small" on.click={tiles.show_hung()}>"See tile"</button>
    }
  </div>
  if @shown_link is some(link) {
    <input
      id="link"
      aria-label="Link"
      readonly
      value={link}
      on.focus={document.element("input#link").select()}
    />
  }
}

pub view RefusalDialog(refusal: Refusal) {
  <dialog.Dialog class="refusal" aria-labelledby="refusal" on.close={shelving.dismiss_refusal()}>
    match refusal {
      :shelf_is_full => {
        <h3 id="refusal">"Your shelf is full"</h3>
        <p>"It holds {shelf_size} yards. Open one of them and remove it, and then try again."</p>
      }
      :bad_link => {
        <h3 id="refusal">"This link can’t be opened"</h3>
        <p>"It’s damaged, or its yard breaks the rules. Nothing of yours has changed."</p>
      }
    }
    <button on.click={shelving.dismiss_refusal()}>"Close"</button>
  </dialog.Dialog>
}
