// What the page has to say about the ride. A lump or the wheel may be anywhere, so it's never on
// the yard.
import browser
import ./game
import ./pieces
import ./tiles
import ./words { reason_for }

pub view Notice() {
  // It stands in for the story, unless that has been scrolled too far up to hold it.
  var is_low = false

  fn find_room(notice: HTMLElement) {
    room = document.element("header#heading").get_bounding_client_rect().bottom
    @is_low = room < notice.get_bounding_client_rect().height
  }

  <div
    class="notice"
    class.low={@is_low}
    role="status"
    on.mount={
      window.on_scroll(_ => find_room(element))
      ResizeObserver(_ => find_room(element)).observe(element)
    }
  >
    if game.ride.status is :stopped(stop) {
      <p>
        <b>"{reason_for(stop)} "</b>
        if not pieces.is_arranging { "Drag from anywhere on the blue track to try again." }
      </p>
    } else if game.has_missed and not pieces.is_arranging {
      <p>"Start your line at the blue front wheel, or on its track."</p>
    } else if game.is_in_workshop {
      if game.ride.status is :finished and not pieces.is_arranging {
        <p>"The test ride is finished. Start over to ride another."</p>
      }
    } else if game.ride.status is :finished {
      <p>"This ride is finished. Start over to make another tile."</p>
      <button class="primary small" on.click={tiles.show_ridden()}>"See this ride’s tile"</button>
    } else if game.ride.is_gate_open() and not game.level.is_open_yard() {
      <p>"The gate is open. Ride out to make your tile."</p>
    }
  </div>
}
