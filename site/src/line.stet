// The line that the player draws, and how the front wheel follows it.
import ./ride { Ride, max_steps }
import ./rules
import ./vector { Vector }

// The front wheel aims at the part of the line that's this far ahead of it, so that a shaky hand
// doesn't count as a sharp turn.
pub const look_ahead = 16.0
const point_spacing = 2.0

// A press takes hold of the front wheel, or else of its track, from this far away.
const wheel_reach = 48.0
const track_reach = 22.0

// A stopped ride is wound back by at least this many steps, to give it room for another try.
const run_up_steps = 20

pub type Line {
  // The points that the front wheel hasn't yet aimed at, in the order that they were drawn.
  pub readonly ahead: List<Vector> = [],
  pointer: Vector,
  // A press seldom lands right on the wheel. So the line begins at the wheel, this far from the
  // pointer, and drifts over to the pointer as it's drawn.
  offset: Vector,
}

pub fn Line.new(wheel: Vector, pointer: Vector) -> Line {
  Line { pointer, offset: wheel - pointer }
}

pub fn Line.draw_to(edit self, pointer: Vector) {
  from = @pointer + @offset
  @offset = @offset.shortened_by(@pointer.distance_to(pointer) / 4.0)
  @pointer = pointer

  move = pointer + @offset - from
  count = (move.length() / point_spacing).ceil().to_int_clamped()
  for i in 1..=count { @ahead.push(from + move * (F64(i) / F64(count))) }
}

// Has the ride follow the next `count` points. If it ends, the rest of the line is left unridden.
pub fn Line.lead(edit self, edit ride: Ride, count: Int = Int.max_value()) {
  claim never panics except [ride.direction_of]
  claim terminates
  claim identical(ride.yard, old ride.yard)
  claim ride.poses.size >= old ride.poses.size
    and identical(ride.poses[..old ride.poses.size], old ride.poses)

  // A ride that's still rolling has come within 16 cm of the last of those points.
  spec due = min(max(count, 0), old @ahead.size)
  claim if ride.status is :rolling { identical(@ahead, (old @ahead)[due..]) }
  claim if ride.status is :rolling and due > 0 {
    not (rules.distance(ride.pose().front, (old @ahead)[due - 1]) > 16.0)
  }

  var passed = 0
  while passed < min(count, @ahead.size) and ride.status is :rolling {
    decreases (
      @ahead.size - passed,
      if ride.status is :rolling { max_steps + 2 - ride.poses.size } else { 0 },
    )

    way = @ahead[passed] - ride.pose().front
    if way.length() > look_ahead {
      ride.roll(ride.yard.heading_for(way.angle()))
    } else {
      passed += 1
    }
  }

  @ahead.remove_range(0, passed)
}

// How many of the ride's steps are kept by a line that begins with a press here. It's none if the
// press is on neither the front wheel nor its track.
pub fn steps_kept(ride: Ride, press: Vector) -> Int? {
  claim never panics
  claim if result is some(steps) { 0 <= steps <= ride.steps() }
  claim if result is some(steps) and ride.status is :stopped(_) {
    steps == 0 or ride.steps() - steps >= run_up_steps
  }

  // Taking hold of a rolling wheel costs none of its track, and any other press goes back only to
  // a place that it's beside.
  spec is_on_wheel = rules.distance(ride.pose().front, press) <= 48.0
  claim if is_on_wheel { result is not none }
  claim if is_on_wheel and ride.status is :rolling { result == ride.steps() }
  claim if not is_on_wheel and result is some(steps) {
    rules.distance(ride.poses[steps].front, press) <= 22.0
  }

  most = if ride.status is :rolling { ride.steps() } else { max(ride.steps() - run_up_steps, 0) }
  if ride.pose().front.distance_to(press) <= wheel_reach { return most }

  var nearest: Int? = none, reach = track_reach
  for steps in 0..=most {
    invariant reach <= track_reach

    distance = ride.poses[steps].front.distance_to(press)
    if distance <= reach { (nearest, reach) = (steps, distance) }
  }

  nearest
}
