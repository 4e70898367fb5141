// The wall that has the best tile from each yard.
import json { Json }
import ./tile { Tile }

// The keys are the levels' ids.
pub data Wall { tiles: Map<Text, Tile> = Map() }
pub Wall is Json

// A tile takes the place of the one that's there, unless that one is better.
pub fn Wall.hang(edit self, id: Str, tile: Tile) {
  claim identical(@tiles.get(id), match (old @tiles).get(id) {
    some(earlier) if is_better(earlier, tile) => some(earlier)
    else => some(tile)
  })

  // Nobody loses a tile or a star, in any yard, by riding again.
  claim every other, earlier in old @tiles {
    @tiles.get(other) is some(now) and now.marks.stars() >= earlier.marks.stars()
  }

  if @tiles.get(id) is some(earlier) and is_better(earlier, tile) { return }
  @tiles[id] = tile
}

// More stars are better, and after that a shorter ride is.
pub fn is_better(tile: Tile, other: Tile) -> Bool {
  (tile.marks.stars(), -tile.centimeters) > (other.marks.stars(), -other.centimeters)
}
