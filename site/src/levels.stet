// Every level, in the order of the story.
import ./level { Level }
import ./levels/bicycle

pub const all: List<Level> = bicycle.levels
