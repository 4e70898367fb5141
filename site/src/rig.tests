fn gear_at(degrees: F64) -> Gear? {
  pose = Rig.tandem.parked(Vector(40.0, 300.0))
  pose.gear_toward(pose.front + Vector.at_angle(degrees.to_radians()) * 2.0)
}

expect F64(steering_limit).to_radians().cos().is_near(steering_limit_cosine, 1e-12)

test "the handlebars turn 60 degrees each way, going forward or backward" {
  side = each(1.0, -1.0)
  expect gear_at(0.0) == :forward and gear_at(side * 59.9) == :forward
  expect gear_at(side * 60.1) is none and gear_at(side * 119.9) is none
  expect gear_at(side * 120.1) == :backward and gear_at(180.0) == :backward
}

test "a parked trailer is a tow bar behind the back wheel" {
  pose = Rig.bicycle_and_trailer.parked(Vector(10.0, 5.0))
  expect Wheel.all.map(wheel => pose.place_of(wheel)?.x) == [210.0, 100.0, 10.0]
  expect Rig.bicycle.parked(Vector {}).place_of(:trailer) is none
}

test "on a circle, each wheel runs inside the one that it follows" {
  rig = Rig.bicycle_and_trailer
  var pose = rig.parked(Vector(-200.0, -200.0))
  for step in 1..2000 {
    pose = rig.moved(pose, Vector.at_angle(F64(step) / 200.0 - 1.5708) * 200.0)
  }

  // These are the roots of 200² - 110², and of that less 90².
  expect pose.back.length().is_near(167.0, 0.5)
  expect (pose.trailer else Vector {}).length().is_near(140.7, 1.0)
}

test "a trailer is jackknifed once it's past a right angle" {
  straight = Pose { front: Vector(110.0, 0.0), back: Vector {} }
  expect not straight.is_jackknifed()
  expect not Pose { ..straight, trailer: Vector(-1.0, 90.0) }.is_jackknifed()
  expect Pose { ..straight, trailer: Vector(1.0, 90.0) }.is_jackknifed()
}
