import ./level { Marks }

fn tile_of(stars: Int, centimeters: Size) -> Tile {
  marks = Marks { is_clean: stars > 0, is_short: stars > 1 }
  Tile { front: [], back: [], trailer: [], centimeters, marks }
}

test "the wall keeps the tile with the most stars, and then the shortest" {
  var wall = Wall {}
  for (stars, centimeters, kept) in [
    (0, 900, 900), (1, 980, 980), (0, 800, 980), (1, 990, 980), (1, 950, 950),
  ] {
    wall.hang("yard", tile_of(stars, centimeters))
    expect wall.tiles.get("yard")?.centimeters == kept
  }
}
