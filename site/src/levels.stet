// Every level, in the order of the story.
import ./level { Level }
import ./levels/bicycle

pub const all: List<Level> = bicycle.levels

pub fn after(level: Level) -> Level? {
  all.get(try all.find_where(other => other.id == level.id) + 1)
}
