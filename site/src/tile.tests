import ./level { lump }
import ./levels
import ./ride_helpers { tile_of }
import ./route { ride_along }
import ./yard { Yard }

test "a tile has each wheel's own track, from end to end" {
  level = levels.all[each(0..levels.all.size)]
  ride = ride_along(level.route, level.yard)
  tile = pressed_from(ride, level) else panic("the route finishes")
  for wheel in Wheel.all {
    (pressed, ridden) = (tile.track(wheel), ride.track(wheel))
    expect pressed.all(place => ridden.any(other => place.distance_to(other) < 0.1))
    expect ridden.all(place => pressed.any(other => place.distance_to(other) < 2.2))
  }
}

test "a tile has its own ride's length and marks" {
  (par_meters, is_short) = each((7, true), (6, false))

  // The front wheel rolls from x = 156 to 764, so it's over the second place and not the first.
  (x, is_clean) = each((100, true), (300, false))
  yard = Yard { entrance: 400.0, gate: 400.0, lumps: [lump(:back, x, 400)] }
  ride = ride_along([:straight(700)], yard)
  tile = pressed_from(ride, Level { ..levels.all[0], par_meters, yard })
  expect tile?.centimeters == 608 and tile?.marks == Marks { is_clean, is_short }
}

fn finish_of(is_clean: Bool, is_short: Bool) -> Finish {
  tile_of(0, is_clean: is_clean, is_short: is_short).finish()
}

expect finish_of(false, false) == :terracotta and finish_of(true, true) == :gilded
expect finish_of(true, false) == :glazed and finish_of(false, true) == :glazed
