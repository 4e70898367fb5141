// Every level, in the order of the story.
import ./design { Design }
import ./level { Level }
import ./levels/bicycle
import ./levels/reversing
import ./levels/tandem
import ./levels/trailer
import ./made { max_meters }
import ./yard { Yard }

const open_yard = Level {
  id: "open-yard",
  title: "The Open Yard",
  story: "That’s my side of it. The bowls are in the kiln now, so go where you like. I’ll be right behind you.",
  tip: "There’s nothing to press or to break. Ride a pattern that you like, and leave by the gate to fire it.",
  glaze_hue: 205,
  par_meters: none,
  yard: Yard { allows_reversing: true, entrance: 140.0, gate: 620.0 },
  route: [
    :straight(330), :right(170, 270), :straight(20), :right(150, 180), :straight(220),
    :right(150, 270), :straight(20), :right(200, 50), :straight(250),
  ],
}

pub const all: List<Level> =
  bicycle.levels + tandem.levels + trailer.levels + reversing.levels + [open_yard]

pub fn after(level: Level) -> Level? {
  all.get(try all.find_where(other => other.id == level.id) + 1)
}

// The workshop's stars are what keeping asks of a test ride.
pub fn workshop(design: Design) -> Level {
  Level {
    id: "workshop",
    title: "The Workshop",
    story: "Put them wherever you like. I’ll still cut the corners.",
    tip: "Ride out of the gate, and then lay lumps on the tracks.",
    glaze_hue: 0,
    par_meters: min(design.par else max_meters, max_meters),
    rack: none,
    yard: design.layout.yard(),
    route: [],
  }
}
