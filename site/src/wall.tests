import ./level { Marks }
import ./levels

fn tile_of(stars: Int, centimeters: Size) -> Tile {
  marks = Marks { is_clean: stars > 0, is_short: stars > 1 }
  Tile { front: [], back: [], trailer: [], centimeters, marks }
}

test "the wall keeps the tile with the most stars, and then the shortest" {
  var wall = Wall()
  for (stars, centimeters, kept) in [
    (0, 900, 900), (1, 980, 980), (0, 800, 980), (1, 990, 980), (1, 950, 950),
  ] {
    wall.hang(levels.all[0], tile_of(stars, centimeters))
    expect wall.tiles.get("first-corner")?.centimeters == kept
  }
}

test "the open yard's first tile stays until it's replaced, and no other yard's is touched" {
  var wall = Wall()
  wall.hang(levels.all[0], tile_of(1, 900))
  for centimeters in [800, 2000, 700] {
    wall.hang(levels.all[11], tile_of(2, centimeters))
    expect wall.tiles.values() == [tile_of(1, 900), tile_of(2, 800)]
  }

  for level in levels.all { wall.hang_instead(level, tile_of(2, 2000)) }
  expect wall.tiles.values() == [tile_of(1, 900), tile_of(2, 2000)]
}
