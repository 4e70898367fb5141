// Hanging the tile that a ride has made, and looking at one close up.
import ./game
import ./saved_wall
import ./shelving
import ./tile { Tile, pressed_from }

// The tile of the yard that's being played, from the wall or the shelf.
pub live hung: Tile? = if game.level.yard.is_made {
  shelving.shelf.get(game.level.id)?.tile
} else {
  saved_wall.wall.tiles.get(game.level.id)
}

// The tile that's being looked at close up.
pub var shown: Tile? = none

pub fn show_hung() { @shown = @hung }
pub fn show_ridden() { @shown = pressed_from(game.ride, game.level) }
pub fn put_away() { @shown = none }

// For a ride that has just gone through the gate, and not one that Undo or Redo has brought back.
pub fn hang_and_show_ridden() {
  tile = pressed_from(game.ride, game.level) else return
  if game.level.yard.is_made {
    shelving.hang(game.level.id, tile)
  } else {
    saved_wall.hang(game.level, tile)
  }

  @shown = tile
}
