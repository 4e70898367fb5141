import ./design { Design }
import ./ride_helpers { tile_of }
import ./sample_yards { bowl, corner, delivery, full_shelf, kept, with_piece }

fn contents(shelf: Shelf) -> List<Text> {
  shelf.places.map(place => "{place.made.design.name[..3]} {place.tile?.centimeters else 0}")
}

fn two_yards() -> Shelf {
  var shelf = Shelf()
  for (made, centimeters) in [(kept(corner()), 990), (kept(delivery()), 1610)] {
    shelf.add(made)
    shelf.hang(made.level.id, tile_of(centimeters))
  }

  shelf
}

test "the same yard isn't shelved twice, but one with another name, layout, ride or par is" {
  var shelf = two_yards()
  other_ride = Design.from_parts(corner().name, corner().layout, [1] + corner().notches[1..])
  for design in [
    corner(),
    corner().with_name("Our Corner"),
    with_piece(corner(), bowl(600, 380, 30)),
    other_ride,
    corner().with_par(11),
    corner().with_par(10),
    corner().with_par(20),
  ] {
    shelf.add(kept(design))
  }

  expect contents(shelf) == ["My  990", "<b> 1610", "Our 0", "My  0", "My  0", "My  0", "My  0"]
  expect Set.of(shelf.places.map(place => place.made.level.id)).size == 7
}

test "each yard keeps its own best tile, until it's removed" {
  var shelf = two_yards()
  made = kept(corner())
  for tile in [tile_of(980), tile_of(985), tile_of(900, is_clean: false)] {
    shelf.hang(made.level.id, tile)
  }

  expect contents(shelf) == ["My  980", "<b> 1610"]

  shelf.remove(made.level.id)
  shelf.hang(made.level.id, tile_of(970))
  shelf.add(made)
  expect contents(shelf) == ["<b> 1610", "My  0"]
}

test "a full shelf refuses only a new yard" {
  var shelf = full_shelf()
  expect shelf.add(kept(corner())) fails ShelfIsFull {}
  shelf.add(kept(corner().with_name("Corner 7")))
  expect shelf == full_shelf()
}

test "a shelf comes back from its save" {
  expect shelf_from(json.encode(two_yards())) == two_yards()
  expect shelf_from(json.encode(Shelf())) == Shelf()

  var shelf = two_yards()
  shelf.add(kept(corner().with_par(10)))
  expect shelf_from(json.encode(shelf)) == shelf
}

test "a saved yard that couldn't have been kept is left out, and the others stay" {
  (was, now) = each(
    (`"x":364`, `"x":600`),
    (`"x":364`, `"x":55`),
    (`"entrance":620`, `"entrance":9000`),
    ("My Corner", " "),
    (`"name":"My Corner"`, `"par":9,"name":"My Corner"`),
    (`"name":"My Corner"`, `"par":100,"name":"My Corner"`),
    ("My Corner", "My Corner".repeat(4)),
  )

  shelf = shelf_from(json.encode(two_yards()).replace(was, now)) else panic("it's still JSON")
  expect contents(shelf) == ["<b> 1610"]
}

test "a damaged tile doesn't cost its yard" {
  saved = json.encode(two_yards()).replace(`"centimeters":990`, `"centimeters":-1`)
  expect contents(shelf_from(saved) else panic("it's still JSON")) == ["My  0", "<b> 1610"]
}
