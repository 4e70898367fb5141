// Each yard's unfinished ride, as it's saved in the browser.
import storage
import ./draft { Draft, draft_of }
import ./level { Level }
import ./ride { Ride }
import ./saved_wall

// The keys are the levels' ids.
live slot = storage.slot("drafts", Map<Text, Draft>())

// The ride that this tab last loaded or saved, beginning with the one that the page opens on. Only
// a change from this is saved, so that a tab that's idle never replaces another's ride.
pub var last_synced = ride_left_in(saved_wall.first_unwon)

fn ride_left_in(level: Level) -> Ride {
  @slot.value.get(level.id)?.resumed_in(level) else Ride(level.yard)
}

pub fn load(level: Level) -> Ride {
  @last_synced = ride_left_in(level)
  @last_synced
}

pub fn save(id: Str, ride: Ride) {
  draft = draft_of(ride)
  if draft == draft_of(@last_synced) { return }
  @slot.change(it => it[id] = draft)
  @last_synced = ride
}

pub fn forget(id: Str) { @slot.change(it => it.retain((other, _) => other != id)) }
