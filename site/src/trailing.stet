// How one wheel follows another. A back wheel trails the front one on the frame, and a trailer's
// wheel trails the back one on its tow bar, by the same rule.
import ./rules { are_apart, distance, rolled_straight }
import ./vector { Vector }

part trailing_lemmas

// Rounding is only as small as the claims say for places like these, which reach beyond any yard.
pub fn is_in_range(place: Vector) -> Bool { place.x.abs() <= 2000.0 and place.y.abs() <= 2000.0 }

pub spec fn is_well_in_range(place: Vector) -> Bool {
  place.x.abs() <= 1000.0 and place.y.abs() <= 1000.0
}

// Where `wheel` rolls to once the other end of its bar has moved to `leader`. That's toward the
// leader if it was pulled, and away if it was pushed.
pub fn trail(wheel: Vector, leader: Vector, length: F64) -> Vector {
  require is_in_range(wheel), is_in_range(leader), 50.0 <= length <= 200.0
  require wheel.distance_to(leader) >= 40.0
  claim never panics
  claim are_apart(result, leader, length)
  claim rolled_straight(wheel, result, leader)

  share = length / wheel.distance_to(leader)
  proof ends_a_length_away(wheel, leader, length)
  proof stays_in_line(wheel, leader, share)
  leader - (leader - wheel) * share
}
