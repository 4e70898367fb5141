// A pose with this wheel at `place`, and the others far away.
fn pose_with(wheel: Wheel, place: Vector) -> Pose {
  match wheel {
    :front => Pose { front: place, back: Vector {}, trailer: Vector {} }
    :back => Pose { front: Vector {}, back: place, trailer: Vector {} }
    :trailer => Pose { front: Vector {}, back: Vector {}, trailer: place }
  }
}

test "each wheel hits a bowl once it's less than 4 cm from the rim" {
  wheel = Wheel.all[each(0..3)]
  bowl = Bowl { center: Vector(300.0, 200.0), radius: 46.0 }
  grazing = pose_with(wheel, Vector(330.0, 160.0))
  hitting = pose_with(wheel, Vector(330.0, 160.1))
  expect not Wheel.all.any(other => bowl.is_hit_by(other, grazing))
  expect Wheel.all.filter(other => bowl.is_hit_by(other, hitting)) == [wheel]
}

test "each wheel is over a lump up to 20 cm from its middle" {
  wheel = Wheel.all[each(0..3)]
  lump = Lump { center: Vector(300.0, 200.0), wheel: :back }
  beside = pose_with(wheel, Vector(288.0, 216.1))
  over = pose_with(wheel, Vector(288.0, 216.0))
  expect not Wheel.all.any(other => lump.is_under(other, beside))
  expect Wheel.all.filter(other => lump.is_under(other, over)) == [wheel]
}

test "all four walls are 36 cm from the edge" {
  (inside, outside) = each((36.0, 35.9), (764.0, 764.1))
  expect is_inside_walls(Vector(inside, 400.0)) and not is_inside_walls(Vector(outside, 400.0))
  expect is_inside_walls(Vector(400.0, inside)) and not is_inside_walls(Vector(400.0, outside))
}
