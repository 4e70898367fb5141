import ./levels

test "a ride of exactly par is short, and one more step isn't" {
  level = Level { ..levels.all[0], par_meters: 2 }
  var ride = Ride(level.yard)
  for _ in 0..100 { ride.roll(0.0) }
  expect level.marks_for(ride).is_short
  ride.roll(0.0)
  expect not level.marks_for(ride).is_short
}
