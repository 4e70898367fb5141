// The workshop's work, which is the design that's saved in the browser. Every tab shares it.
import storage
import ./design { Design }

live slot = storage.slot("workshop", Design())
pub live work = @slot.value

// The work as this tab last loaded or saved it.
var last_synced = Design()

// Whether the work has changed since then, as it does when another tab saves.
pub live has_news = @work != @last_synced

// Finds any save that this tab hasn't yet heard of.
pub fn read_again() { @slot.read_again() }

pub fn load() -> Design {
  @last_synced = @work
  @last_synced
}

// Only a change is saved, and only over the work that it was made on. If another tab has saved
// since, its work stays, and is news to this one.
pub fn save(design: Design) {
  made_on = @last_synced
  if design == made_on { return }
  @slot.change(it => if it == made_on { it = copy design })
  if @work == design { @last_synced = design }
}

pub fn replace_with(design: Design) { @slot.set(design) }

// Empties the workshop once it has been left, unless another tab has since saved other work there.
pub fn clear(done: Design) {
  @slot.change(it => if it == done { it = Design() })
}
