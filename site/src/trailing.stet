// How one wheel follows another. A back wheel trails the front one on the frame, and a trailer's
// wheel trails the back one on its tow bar, by the same rule.
import ./vector { Vector }

// What the claims allow for rounding.
const rounding = 1e-6

// Rounding is only that small for places like these, which reach well beyond any yard.
pub fn is_in_range(place: Vector) -> Bool { place.x.abs() <= 2000.0 and place.y.abs() <= 2000.0 }

pub fn are_apart(wheel: Vector, leader: Vector, length: F64) -> Bool {
  (wheel.distance_to(leader) - length).abs() <= rounding
}

// Whether a wheel went from `before` to `after` with no part of that move across the bar that
// joins it to `leader`.
pub fn rolled_straight(before: Vector, after: Vector, leader: Vector) -> Bool {
  (after - before).cross(leader - after).abs() <= rounding
}

// Where `wheel` rolls to once the other end of its bar has moved to `leader`. That's toward the
// leader if it was pulled, and away if it was pushed.
pub fn trail(wheel: Vector, leader: Vector, length: F64) -> Vector {
  require is_in_range(wheel), is_in_range(leader), 50.0 <= length <= 200.0
  require wheel.distance_to(leader) >= 40.0
  claim are_apart(result, leader, length)
  claim rolled_straight(wheel, result, leader)

  share = length / wheel.distance_to(leader)
  rolled = leader - (leader - wheel) * share
  prove are_apart(rolled, leader, length)
  proof stays_in_line(wheel, leader, share)
  rolled
}

// Any move along the bar is a straight roll, however far it goes.
proof fn stays_in_line(wheel: Vector, leader: Vector, share: F64) {
  require is_in_range(wheel), is_in_range(leader), 0.0 <= share <= 6.0
  claim rolled_straight(wheel, leader - (leader - wheel) * share, leader)
}
