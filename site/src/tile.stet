// The tile that a finished ride is pressed into.
import json { Json }
import ./level { Level, Marks }
import ./ride { Ride }
import ./rig { Wheel }
import ./rules { contact, has_wheel }
import ./vector { Vector }
import ./yard { is_inside_walls }

// A tile keeps one place in this many from each track, which is too fine to see.
const thinning = 3

pub table Finish | title: Str {
  terracotta     | "Terracotta"
  glazed         | "Glazed"
  gilded         | "Gilded"
}

// A damaged save could otherwise have a track that takes for ever to paint.
pub type Track = List<Vector> where it.all(is_inside_walls)

pub data Tile { front: Track, back: Track, trailer: Track, centimeters: Size, marks: Marks }
  where front.size == back.size

pub Tile is Json

// Whether one place is the other, to the nearest millimeter.
spec fn is_rounded_from(kept: Vector, place: Vector) -> Bool {
  (kept.x - place.x).abs() <= 0.051 and (kept.y - place.y).abs() <= 0.051
}

// The track has where this wheel began, where it was after every third step, and where it ended.
spec fn is_track_of(track: [Vector], wheel: Wheel, ride: Ride) -> Bool {
  if not has_wheel(ride.yard.rig, wheel) { return track.is_empty() }
  last = ride.poses.size - 1
  track.size == (last + 2) / 3 + 1 and every i, kept in track {
    contact(wheel, ride.poses[min(i * 3, last)]) is some(place) and is_rounded_from(kept, place)
  }
}

// Only a finished ride makes a tile, and the tile has that ride's tracks, length and marks.
pub fn pressed_from(ride: Ride, level: Level) -> Tile? {
  claim never panics
  claim (result is none) == (ride.status is not :finished)
  claim if result is some(tile) {
    every wheel: Wheel { is_track_of(tile.track(wheel), wheel, ride) }
  }

  claim if result is some(tile) { tile.centimeters == (ride.poses.size - 1) * 2 }
  claim if result is some(tile) { tile.marks == level.marks_for(ride) }

  if ride.status is not :finished { return none }
  Tile {
    front: thinned(ride.track(:front)),
    back: thinned(ride.track(:back)),
    trailer: thinned(ride.track(:trailer)),
    centimeters: ride.centimeters(),
    marks: level.marks_for(ride),
  }
}

fn thinned(track: [Vector]) -> List<Vector> {
  proved require every place in track { is_inside_walls(place) }
  claim result.size == if track.is_empty() { 0 } else { (track.size + 1) / 3 + 1 }
  claim every i, place in result {
    is_inside_walls(place) and is_rounded_from(place, track[min(i * 3, track.size - 1)])
  }

  last = track.size - 1
  count = if track.is_empty() { 0 } else { last.ceil_div(thinning) + 1 }
  List.filled_by(count, i => rounded(track[min(i * thinning, last)]))
}

fn rounded(place: Vector) -> Vector {
  proved require is_inside_walls(place)
  claim is_inside_walls(result) and is_rounded_from(result, place)

  Vector(place.x.round_to(1), place.y.round_to(1))
}

pub fn Tile.track(self, wheel: Wheel) -> [Vector] {
  match wheel {
    :front => @front
    :back => @back
    :trailer => @trailer
  }
}

pub fn Tile.finish(self) -> Finish {
  claim (result == :gilded) == (@marks.is_clean and @marks.is_short)
  claim (result == :terracotta) == (not @marks.is_clean and not @marks.is_short)

  match @marks.stars() {
    0 => :terracotta
    1 => :glazed
    else => :gilded
  }
}
