// The tile that a finished ride is pressed into.
import json { Json }
import ./level { Level, Marks }
import ./ride { Ride }
import ./rig { Wheel }
import ./vector { Vector }
import ./yard { is_inside_walls }

// A tile keeps one place in this many from each track, which is too fine to see.
const thinning = 3

pub table Finish | title: Str {
  terracotta     | "Terracotta"
  glazed         | "Glazed"
  gilded         | "Gilded"
}

// A damaged save could otherwise have a track that takes for ever to paint.
pub type Track = List<Vector> where it.all(is_inside_walls)

pub data Tile { front: Track, back: Track, trailer: Track, centimeters: Size, marks: Marks }
  where front.size == back.size

pub Tile is Json

// Only a finished ride makes a tile.
pub fn pressed_from(ride: Ride, level: Level) -> Tile? {
  claim (result is none) == (ride.status is not :finished)

  if ride.status is not :finished { return none }
  Tile {
    front: thinned(ride.track(:front)),
    back: thinned(ride.track(:back)),
    trailer: thinned(ride.track(:trailer)),
    centimeters: ride.centimeters(),
    marks: level.marks_for(ride),
  }
}

fn thinned(track: [Vector]) -> List<Vector> {
  var kept = List<Vector>()
  for i, place in track {
    if i % thinning == 0 or i == track.size - 1 {
      kept.push(Vector(place.x.round_to(1), place.y.round_to(1)))
    }
  }

  kept
}

pub fn Tile.track(self, wheel: Wheel) -> [Vector] {
  match wheel {
    :front => @front
    :back => @back
    :trailer => @trailer
  }
}

pub fn Tile.finish(self) -> Finish {
  match @marks.stars() {
    0 => :terracotta
    1 => :glazed
    else => :gilded
  }
}
