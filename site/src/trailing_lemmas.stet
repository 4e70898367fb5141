// The geometry that the proofs about a trailing wheel need.
part of trailing

proof fn ends_a_length_away(wheel: Vector, leader: Vector, length: F64) {
  require is_in_range(wheel), is_in_range(leader), 50.0 <= length <= 200.0
  require distance(wheel, leader) >= 40.0
  claim are_apart(leader - (leader - wheel) * (length / distance(wheel, leader)), leader, length)
}

// Any move along the bar is a straight roll, however far it goes.
proof fn stays_in_line(wheel: Vector, leader: Vector, share: F64) {
  require is_in_range(wheel), is_in_range(leader), 0.0 <= share <= 6.0
  claim rolled_straight(wheel, leader - (leader - wheel) * share, leader)
}

// When a leader makes a short move, its wheel can follow, and moves no further than the leader did.
pub proof fn follows_closely(wheel: Vector, from: Vector, to: Vector, length: F64) {
  require is_in_range(wheel), is_in_range(from), is_in_range(to), 90.0 <= length <= 170.0
  require are_apart(wheel, from, length), distance(from, to) <= 3.0
  claim distance(wheel, to) >= 40.0
  claim distance(wheel, trail(wheel, to, length)) <= distance(from, to) + 3e-3

  triangle_inequality(wheel, from, to)
  gap = distance(wheel, to)
  prove 86.0 <= gap <= 174.0
  share = length / gap
  prove ((1.0 - share) * gap - (gap - length)).abs() <= 1e-6
  moves_by_its_share(wheel, to, share)
  rolled = to - (to - wheel) * share
  prove distance(wheel, rolled) <= distance(from, to) + 3e-3
  prove identical(trail(wheel, to, length), rolled)
}

proof fn moves_by_its_share(wheel: Vector, leader: Vector, share: F64) {
  spec moved = distance(wheel, leader - (leader - wheel) * share)
  spec slack = (1.0 - share) * distance(wheel, leader)

  require is_in_range(wheel), is_in_range(leader), 0.9 <= share <= 1.1
  require 40.0 <= distance(wheel, leader) <= 300.0

  claim moved <= slack.abs() + 1e-3

  smaller_square(moved, slack.abs())
}

// This is for a thin triangle, whose short side is from `b` to `c`.
proof fn triangle_inequality(a: Vector, b: Vector, c: Vector) {
  require is_in_range(a), is_in_range(b), is_in_range(c)
  require 50.0 <= distance(a, b) <= 200.0, distance(b, c) <= 3.0
  claim (distance(a, c) - distance(a, b)).abs() <= distance(b, c) + 1e-3

  (long, short) = (distance(a, b), distance(b, c))
  (along, across) = ((c - b).dot(b - a), (c - b).cross(b - a))
  prove (b.x - a.x).abs() <= 201.0 and (b.y - a.y).abs() <= 201.0
  prove (c.x - b.x).abs() <= 4.0 and (c.y - b.y).abs() <= 4.0

  // By Lagrange's identity, a dot product is at most the product of the lengths.
  prove (along * along + across * across - (long * short) * (long * short)).abs() <= 1e-8
  smaller_square(along.abs(), long * short)
  law_of_cosines(long, short, distance(a, c), along)
}

proof fn law_of_cosines(long: F64, short: F64, third: F64, along: F64) {
  require 50.0 <= long <= 200.0, 0.0 <= short <= 3.0, 0.0 <= third <= 6000.0
  require along.abs() <= long * short + 1e-3
  require (third * third - (long * long + short * short + 2.0 * along)).abs() <= 1e-6
  claim (third - long).abs() <= short + 1e-3

  // Each product is a difference of two squares, and would be too large if the claim were false.
  (over, under) = (third - long - short, long - short - third)
  prove over * (third + long + short) <= 3e-3
  prove under * (third + long - short) <= 3e-3
  if over >= 5e-4 { prove over * (third + long + short) >= 1e-2 }
  if under >= 5e-4 { prove under * (third + long - short) >= 1e-2 }
}

proof fn smaller_square(x: F64, most: F64) {
  require 0.0 <= x <= 2000.0, 0.0 <= most <= 2000.0, x * x <= most * most + 1e-7
  claim x <= most + 1e-3
}

// A short move from a place that's well within range stays in range.
pub proof fn stays_in_range(from: Vector, to: Vector) {
  require is_well_in_range(from), distance(from, to) <= 3.0
  claim is_in_range(to)
}
