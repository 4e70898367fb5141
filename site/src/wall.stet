// The wall that has each puzzle's best tile, and the player's choice from the open yard.
import json { Json }
import ./level { Level }
import ./tile { Tile }

// The keys are the levels' ids.
pub type Wall { pub readonly tiles: Map<Text, Tile> = Map() }
  // Once a yard has a tile, its place is never left bare.
  claim every method {
    every id, _ in old @tiles { @tiles.has(id) }
  }

pub Wall is Json

pub fn Wall.new() -> Wall { Wall {} }

// A tile takes the place of the one that's there, unless that one is better. No ride in the open
// yard is better than another, so only its first tile hangs by itself.
pub fn Wall.hang(edit self, level: Level, tile: Tile) {
  spec is_puzzle = level.par_meters is not none
  claim identical(@tiles.get(level.id), match (old @tiles).get(level.id) {
    some(earlier) if not is_puzzle or is_better(earlier, tile) => some(earlier)
    else => some(tile)
  })

  claim every id: Text {
    id == level.id or identical(@tiles.get(id), (old @tiles).get(id))
  }

  // Nobody loses a tile or a star, in any yard, by riding again.
  claim every id, earlier in old @tiles {
    @tiles.get(id) is some(now) and stars_of(now) >= stars_of(earlier)
  }

  // No ride in the open yard changes a tile that's hung.
  claim if not is_puzzle {
    every id, earlier in old @tiles { identical(@tiles.get(id), some(earlier)) }
  }

  if @tiles.get(level.id) is some(earlier) and (level.is_open_yard() or is_better(earlier, tile)) {
    return
  }

  @tiles[level.id] = tile
}

// For when the player asks to replace the open yard's tile. A puzzle's can't be replaced this way.
pub fn Wall.hang_instead(edit self, level: Level, tile: Tile) {
  claim every id: Text {
    identical(
      @tiles.get(id),
      if id == level.id and level.par_meters is none { some(tile) } else { (old @tiles).get(id) },
    )
  }

  if level.is_open_yard() { @tiles[level.id] = tile }
}

// More stars are better, and after that a shorter ride is.
pub fn is_better(tile: Tile, other: Tile) -> Bool {
  claim result
    == if stars_of(tile) == stars_of(other) {
      tile.centimeters < other.centimeters
    } else {
      stars_of(tile) > stars_of(other)
    }

  (tile.marks.stars(), -tile.centimeters) > (other.marks.stars(), -other.centimeters)
}

spec fn stars_of(tile: Tile) -> Int {
  match (tile.marks.is_clean, tile.marks.is_short) {
    (true, true) => 2
    (false, false) => 0
    else => 1
  }
}
