// The shelf of kept yards, each with its best tile.
import json { Json, RawJson }
import ./made { Made }
import ./tile { Tile }
import ./wall { is_better }

pub const shelf_size = 24

pub data Place { made: Made, tile: Tile? = none }
pub Place is Json

pub fn Place.id(self) -> Str { @made.level.id }

pub data ShelfIsFull {}

pub type Shelf { pub readonly places: List<Place> = [] }
  claim @places.size <= 24
  // allow(slow-guard): There are at most 24.
  claim every later in 0..@places.size {
    every earlier in 0..later { @places[earlier].made.design != @places[later].made.design }
  }

pub Shelf is Json

pub fn Shelf.new() -> Shelf { Shelf {} }

pub fn Shelf.get(self, id: Str) -> read Place? {
  @places[try @places.find_where(place => place.id() == id)]
}

// Returns whether the yard is new. One that's there already stays as it is.
pub fn Shelf.add(edit self, made: Made) -> ignorable Bool {
  spec is_there = any place in old @places { place.made.design == made.design }
  claim fails == (not is_there and old @places.size == 24)
  claim if succeeds { result == not is_there }
  claim if fails or is_there { identical(self, old self) }
  claim if succeeds and not is_there {
    identical(@places, old @places + [Place { made, tile: none }])
  }

  if @places.any(place => place.made.design == made.design) { return false }
  if @places.size == shelf_size { fail ShelfIsFull {} }
  @places.push(Place { made })
  true
}

pub fn Shelf.remove(edit self, id: Str) {
  claim identical(@places, (old @places).filter(place => place.id() != id))

  @places.retain(place => place.id() != id)
}

// As on the wall, a tile takes the place of the one that's there, unless that one is better.
pub fn Shelf.hang(edit self, id: Str, tile: Tile) {
  claim @places.size == old @places.size
  claim every i, before in old @places { identical(@places[i].made, before.made) }
  claim every i, before in old @places {
    stays = before.id() != id or (before.tile is some(earlier) and is_better(earlier, tile))
    identical(@places[i].tile, if stays { before.tile } else { some(tile) })
  }

  for edit place in @places {
    if place.id() == id and not (place.tile is some(earlier) and is_better(earlier, tile)) {
      place.tile = tile
    }
  }
}

data UncheckedPlace is Json { made: RawJson, tile: RawJson? }
data UncheckedShelf is Json { places: List<UncheckedPlace> }

// Reads a save a piece at a time, so that a yard or a tile that's refused doesn't cost the others.
pub fn shelf_from(saved: Str) -> Shelf? {
  var shelf = Shelf()
  for place in (try json.try_decode<UncheckedShelf>(saved)).places {
    made = json.try_decode<Made>(place.made.text()) else continue
    shelf.add(made) catch ShelfIsFull(_) { break }
    if place.tile is some(raw) and json.try_decode<Tile>(raw.text()) is some(tile) {
      shelf.hang(made.level.id, tile)
    }
  }

  shelf
}
