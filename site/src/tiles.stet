// Hanging a yard's tile on its own rack, finding it there, and looking at one close up.
import ./game
import ./level { Level }
import ./saved_wall
import ./shelving
import ./tile { Tile, pressed_from }

// The tile that hangs for the yard that's being played.
pub live hung = hung_for(game.level)

// The tile that's being looked at close up.
pub var shown: Tile? = none

fn hung_for(level: Level) -> Tile? {
  match try level.rack {
    :wall => saved_wall.wall.tiles.get(level.id)
    :shelf => shelving.shelf.get(level.id)?.tile
  }
}

// For a ride that has just gone through the gate, and not one that Undo or Redo has brought back.
pub fn hang_and_show_ridden() {
  rack = game.level.rack else return
  tile = pressed_from(game.ride, game.level) else return
  match rack {
    :wall => saved_wall.hang(game.level, tile)
    :shelf => shelving.hang(game.level.id, tile)
  }

  @shown = tile
}

pub fn show_hung() { @shown = @hung }
pub fn show_ridden() { @shown = pressed_from(game.ride, game.level) }
pub fn put_away() { @shown = none }
