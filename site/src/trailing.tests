expect trail(Vector(0.0, 0.0), Vector(120.0, 0.0), 100.0) == Vector(20.0, 0.0)
expect trail(Vector(0.0, 0.0), Vector(0.0, 90.0), 100.0) == Vector(0.0, -10.0)

test "behind a leader that circles, a wheel settles on the smaller circle that Pythagoras gives" {
  var wheel = Vector(130.0, -120.0)
  for step in 0..3000 {
    wheel = trail(wheel, Vector.at_angle(F64(step) / 200.0) * 130.0, 120.0)
  }

  expect wheel.length().is_near(50.0, 0.5)
}

test "behind a leader that sets off at a right angle, a wheel draws a tractrix" {
  var wheel = Vector(0.0, 100.0)
  for step in 1..=400 {
    wheel = trail(wheel, Vector(F64(step), 0.0), 100.0)
    lengths = F64(step) / 100.0
    exact = Vector(lengths - lengths.tanh(), 1.0 / lengths.cosh()) * 100.0
    expect wheel.distance_to(exact) < 0.5
  }
}
