import ./yard { Yard }

// Presses at the first place, and draws through the rest. The front wheel starts at (156, 400).
fn drawn_through(places: [(F64, F64)]) -> (Ride, Line) {
  var ride = Ride(Yard { entrance: 400.0, gate: 400.0 })
  var line = Line(ride.pose().front, Vector(places[0].0, places[0].1))
  for (x, y) in places { line.draw_to(Vector(x, y)) }
  line.lead(edit ride)
  (ride, line)
}

test "a square corner stops the ride there, and the rest of the line isn't ridden" {
  (ride, line) = drawn_through([(156.0, 400.0), (400.0, 400.0), (400.0, 100.0)])
  expect ride.status == :stopped(:too_sharp)
  expect ride.pose().front.distance_to(Vector(400.0, 400.0)) < 20.0
  expect line.ahead.last() == Vector(400.0, 100.0)
}

test "the wheel rounds off a drawn corner of up to 78 degrees, and stops at a sharper one" {
  (degrees, is_stopped) = each((78.0, false), (79.0, true))
  end = Vector(400.0, 400.0) + Vector.at_angle(degrees.to_radians()) * 150.0
  (ride, _) = drawn_through([(156.0, 400.0), (400.0, 400.0), (end.x, end.y)])
  expect ride.status == if is_stopped { :stopped(:too_sharp) } else { :rolling }
}

test "a shaky hand doesn't stop the ride" {
  (ride, _) = drawn_through(List.filled_by(200, i => (156.0 + F64(i), 400.0 + F64(i % 2 * 4))))
  expect ride.status == :rolling and ride.pose().front.x > 335.0
}

test "a line that begins beside the wheel eases over to the pointer" {
  (ride, _) = drawn_through([(156.0, 440.0), (166.0, 440.0), (320.0, 440.0), (500.0, 440.0)])
  expect ride.status == :rolling and ride.pose().front.distance_to(Vector(485.0, 440.0)) < 2.0
}

test "the ride is the same however many points each frame follows" (count: u8) {
  (whole, _) = drawn_through([(156.0, 400.0), (300.0, 350.0), (400.0, 250.0)])
  var ride = Ride(whole.yard), line = Line(Vector(156.0, 400.0), Vector(156.0, 400.0))
  for place in [Vector(300.0, 350.0), Vector(400.0, 250.0)] {
    line.draw_to(place)
    line.lead(edit ride, count: count)
  }

  line.lead(edit ride)
  expect ride == whole
}

test "a press goes on from the wheel, winds back to the track, or misses" {
  (ride, _) = drawn_through([(156.0, 400.0), (472.0, 400.0)])
  expect steps_kept(ride, Vector(440.0, 420.0)) == 150
  expect steps_kept(ride, Vector(256.0, 415.0)) == 50
  expect steps_kept(ride, Vector(256.0, 430.0)) is none

  // The wheel is at x = 456. Its reach is 48 cm, and the track's is 22 cm.
  expect steps_kept(ride, Vector(504.0, 400.0)) == 150
  expect steps_kept(ride, Vector(505.0, 400.0)) is none
  expect steps_kept(ride, Vector(256.0, 422.0)) == 50
}

test "a press on a stopped wheel backs it off" {
  (ride, _) = drawn_through([(156.0, 400.0), (400.0, 400.0), (400.0, 100.0)])
  expect steps_kept(ride, ride.pose().front) == ride.steps() - 20
}
