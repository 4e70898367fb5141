import ./levels
import ./ride_helpers { tile_of }

test "the wall keeps the tile with the most stars, and then the shortest" {
  var wall = Wall()
  for (stars, centimeters, kept) in [
    (0, 900, 900), (1, 980, 980), (0, 800, 980), (1, 990, 980), (1, 950, 950),
  ] {
    wall.hang(levels.all[0], tile_of(centimeters, is_clean: stars > 0, is_short: stars > 1))
    expect wall.tiles.get("first-corner")?.centimeters == kept
  }
}

test "the open yard's first tile stays until it's replaced, and no other yard's is touched" {
  var wall = Wall()
  glazed = tile_of(900, is_short: false)
  wall.hang(levels.all[0], glazed)
  for centimeters in [800, 2000, 700] {
    wall.hang(levels.all[11], tile_of(centimeters))
    expect wall.tiles.values() == [glazed, tile_of(800)]
  }

  for level in levels.all { wall.hang_instead(level, tile_of(2000)) }
  expect wall.tiles.values() == [glazed, tile_of(2000)]
}
