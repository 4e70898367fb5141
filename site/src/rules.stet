// The rules of a ride, as README.md gives them, for the claims to use. They have their own numbers,
// and call none of the code that they judge, so that one slip can't change both.
import ./rig { Pose, Wheel }
import ./vector { Vector }
import ./yard { Bowl, Lump, Yard }

pub spec fn distance(from: Vector, to: Vector) -> F64 {
  ((to.x - from.x) * (to.x - from.x) + (to.y - from.y) * (to.y - from.y)).sqrt()
}

// Where a wheel meets the ground. It's none for a trailer that isn't there.
pub spec fn contact(wheel: Wheel, pose: Pose) -> Vector? {
  match wheel {
    :front => pose.front
    :back => pose.back
    :trailer => pose.trailer
  }
}

pub spec fn is_in_yard(place: Vector) -> Bool {
  36.0 <= place.x <= 764.0 and 36.0 <= place.y <= 764.0
}

pub spec fn touches_wall(wheel: Wheel, pose: Pose) -> Bool {
  contact(wheel, pose) is some(place) and not is_in_yard(place)
}

pub spec fn touches_bowl(wheel: Wheel, pose: Pose, bowl: Bowl) -> Bool {
  contact(wheel, pose) is some(place) and distance(place, bowl.center) < bowl.radius + 4.0
}

pub spec fn touches_lump(wheel: Wheel, pose: Pose, lump: Lump) -> Bool {
  contact(wheel, pose) is some(place) and distance(place, lump.center) <= 20.0
}

pub spec fn misses_walls(pose: Pose) -> Bool {
  is_in_yard(pose.front) and is_in_yard(pose.back) and is_in_yard(pose.trailer else pose.back)
}

pub spec fn misses_bowls(yard: Yard, pose: Pose) -> Bool {
  every bowl in yard.bowls {
    every wheel: Wheel { not touches_bowl(wheel, pose, bowl) }
  }
}

pub spec fn was_pressed(lump: Lump, poses: [Pose]) -> Bool {
  any pose in poses { touches_lump(lump.wheel, pose, lump) }
}

pub spec fn was_smudged(lump: Lump, poses: [Pose]) -> Bool {
  any wheel: Wheel {
    wheel != lump.wheel and any pose in poses { touches_lump(wheel, pose, lump) }
  }
}
