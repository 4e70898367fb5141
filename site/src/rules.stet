// The rules of a ride, as README.md gives them, for the claims to use. They have their own numbers,
// and call none of the code that they judge, so that one slip can't change both.
import ./ride { Status, Stop }
import ./rig { Pose, Rig, Wheel }
import ./vector { Vector }
import ./yard { Bowl, Lump, Yard }

// What the rules allow for rounding, in centimeters.
const rounding = 1e-6

pub spec fn distance(from: Vector, to: Vector) -> F64 {
  ((to.x - from.x) * (to.x - from.x) + (to.y - from.y) * (to.y - from.y)).sqrt()
}

pub spec fn are_apart(from: Vector, to: Vector, length: F64) -> Bool {
  (distance(from, to) - length).abs() <= rounding
}

// The wheels are one frame length apart, and a trailer's is one tow bar behind the back one.
pub spec fn holds_together(rig: Rig, pose: Pose) -> Bool {
  frame_length = if rig == :tandem { 170.0 } else { 110.0 }
  are_apart(pose.back, pose.front, frame_length) and match pose.trailer {
    some(trailer) => rig == :bicycle_and_trailer and are_apart(trailer, pose.back, 90.0)
    none => rig != :bicycle_and_trailer
  }
}

// Whether a wheel went from one place to another with no part of that move across the bar that
// then joins it to `leader`.
pub spec fn rolled_straight(from: Vector, to: Vector, leader: Vector) -> Bool {
  ((to.x - from.x) * (leader.y - to.y) - (to.y - from.y) * (leader.x - to.x)).abs() <= rounding
}

// From one pose to the next, each trailing wheel moved only the way that it then points.
pub spec fn never_slides(before: Pose, after: Pose) -> Bool {
  rolled_straight(before.back, after.back, after.front) and match (before.trailer, after.trailer) {
    (some(from), some(to)) => rolled_straight(from, to, after.back)
    (none, none) => true
    else => false
  }
}

// No trailing wheel moves noticeably further than the front wheel's 2 cm.
pub spec fn never_jumps(before: Pose, after: Pose) -> Bool {
  distance(before.back, after.back) <= 2.01
    and if (before.trailer, after.trailer) is (some(from), some(to)) { distance(from, to) <= 2.01 }
}

// For a path through three places, this is the cosine of its bend times the lengths of both legs.
spec fn straightness(from: Vector, corner: Vector, to: Vector) -> F64 {
  (to.x - corner.x) * (corner.x - from.x) + (to.y - corner.y) * (corner.y - from.y)
}

// The front wheel can reach `place` with the handlebars turned by at most 60°, whose cosine is 0.5.
pub spec fn is_ahead(pose: Pose, place: Vector) -> Bool {
  straightness(pose.back, pose.front, place)
    >= 0.5 * distance(pose.front, place) * distance(pose.back, pose.front)
}

// The same, but by rolling backward.
pub spec fn is_behind(pose: Pose, place: Vector) -> Bool {
  straightness(pose.back, pose.front, place)
    <= -(0.5 * distance(pose.front, place) * distance(pose.back, pose.front))
}

spec fn is_too_sharp(pose: Pose, place: Vector) -> Bool {
  not is_ahead(pose, place) and not is_behind(pose, place)
}

pub spec fn can_steer(yard: Yard, pose: Pose, place: Vector) -> Bool {
  is_ahead(pose, place) or (yard.allows_reversing and is_behind(pose, place))
}

pub spec fn is_folded(pose: Pose) -> Bool {
  pose.trailer is some(trailer) and straightness(trailer, pose.back, pose.front) < 0.0
}

pub spec fn has_wheel(rig: Rig, wheel: Wheel) -> Bool {
  wheel != :trailer or rig == :bicycle_and_trailer
}

// Where a wheel meets the ground. It's none for a trailer that isn't there.
pub spec fn contact(wheel: Wheel, pose: Pose) -> Vector? {
  match wheel {
    :front => pose.front
    :back => pose.back
    :trailer => pose.trailer
  }
}

pub spec fn is_in_yard(place: Vector) -> Bool {
  36.0 <= place.x <= 764.0 and 36.0 <= place.y <= 764.0
}

pub spec fn is_in_gateway(yard: Yard, place: Vector) -> Bool {
  place.x > 764.0 and (place.y - yard.gate).abs() <= 60.0
}

// A ride doesn't keep the step that ends it, so it finishes up to a step short of the gateway.
pub spec fn is_at_gate(yard: Yard, place: Vector) -> Bool {
  place.x >= 761.9 and (place.y - yard.gate).abs() <= 62.1
}

spec fn touches_wall(wheel: Wheel, pose: Pose) -> Bool {
  contact(wheel, pose) is some(place) and not is_in_yard(place)
}

pub spec fn touches_bowl(wheel: Wheel, pose: Pose, bowl: Bowl) -> Bool {
  contact(wheel, pose) is some(place) and distance(place, bowl.center) < bowl.radius + 4.0
}

pub spec fn touches_lump(wheel: Wheel, pose: Pose, lump: Lump) -> Bool {
  contact(wheel, pose) is some(place) and distance(place, lump.center) <= 20.0
}

pub spec fn misses_walls(pose: Pose) -> Bool {
  is_in_yard(pose.front) and is_in_yard(pose.back) and is_in_yard(pose.trailer else pose.back)
}

pub spec fn misses_bowls(yard: Yard, pose: Pose) -> Bool {
  every bowl in yard.bowls {
    every wheel: Wheel { not touches_bowl(wheel, pose, bowl) }
  }
}

pub spec fn was_pressed(lump: Lump, poses: [Pose]) -> Bool {
  any pose in poses { touches_lump(lump.wheel, pose, lump) }
}

pub spec fn was_smudged(lump: Lump, poses: [Pose]) -> Bool {
  any wheel: Wheel {
    wheel != lump.wheel and any pose in poses { touches_lump(wheel, pose, lump) }
  }
}

pub spec fn are_all_pressed(yard: Yard, poses: [Pose]) -> Bool {
  every lump in yard.lumps { was_pressed(lump, poses) }
}

// 150 m is 7,500 steps, and the first pose isn't a step.
spec fn has_dried(poses: [Pose]) -> Bool { poses.size > 7500 }

// Nothing forbids a step from `pose` to `next`.
spec fn is_clear(yard: Yard, pose: Pose, next: Pose) -> Bool {
  can_steer(yard, pose, next.front)
    and misses_bowls(yard, next)
    and misses_walls(next)
    and not is_folded(next)
}

// What has to become of a rolling ride that has been through `poses`, and tries a step to `next`.
pub spec fn is_right_outcome(status: Status, yard: Yard, poses: [Pose], next: Pose) -> Bool {
  pose = poses.last() else return false
  goes_on = is_clear(yard, pose, next) and not has_dried(poses)
  leaves = can_steer(yard, pose, next.front)
    and is_in_gateway(yard, next.front)
    and are_all_pressed(yard, poses)

  (status is :rolling) == goes_on
    and (status is :finished) == leaves
    and (status is :stopped(:too_sharp)) == is_too_sharp(pose, next.front)
    and if status is :stopped(stop) { is_true_reason(stop, yard, poses, next) }
}

// What the player is told is true of the step to `next`, which the ride didn't take.
spec fn is_true_reason(stop: Stop, yard: Yard, poses: [Pose], next: Pose) -> Bool {
  pose = poses.last() else return false
  match stop {
    :too_sharp => is_too_sharp(pose, next.front)
    :no_reversing => is_behind(pose, next.front) and not yard.allows_reversing
    :jackknifed => is_folded(next)
    :hit_bowl(wheel, bowl) => touches_bowl(wheel, next, bowl)
      and any other in yard.bowls { identical(other, bowl) }
    :hit_wall(wheel) => touches_wall(wheel, next) and not is_in_gateway(yard, next.front)
    :gate_shut => is_in_gateway(yard, next.front) and not are_all_pressed(yard, poses)
    :clay_dried => has_dried(poses)
  }
}
