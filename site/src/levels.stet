// Every level, in the order of the story.
import ./level { Level }
import ./levels/bicycle
import ./levels/reversing
import ./levels/tandem
import ./levels/trailer

pub const all: List<Level> = bicycle.levels + tandem.levels + trailer.levels + reversing.levels

pub fn after(level: Level) -> Level? {
  all.get(try all.find_where(other => other.id == level.id) + 1)
}
