// The wall of tiles, as it's saved in the browser.
import storage
import ./level { Level }
import ./levels
import ./tile { Tile }
import ./wall { Wall }

live slot = storage.slot("wall", Wall())
pub live wall = @slot.value

// Where the story has got to.
pub live first_unwon =
  levels.all.first_where(level => not @wall.tiles.has(level.id)) else levels.all[0]

pub fn hang(level: Level, tile: Tile) { @slot.change(it => it.hang(level, tile)) }
pub fn hang_instead(level: Level, tile: Tile) { @slot.change(it => it.hang_instead(level, tile)) }
