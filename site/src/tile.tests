import ./levels
import ./route { ride_along }

test "a tile has each wheel's own track, from end to end" {
  level = levels.all[each(0..levels.all.size)]
  ride = ride_along(level.route, level.yard)
  tile = pressed_from(ride, level) else panic("the route finishes")
  for wheel in Wheel.all {
    (pressed, ridden) = (tile.track(wheel), ride.track(wheel))
    expect pressed.all(place => ridden.any(other => place.distance_to(other) < 0.1))
    expect ridden.all(place => pressed.any(other => place.distance_to(other) < 2.2))
  }
}

fn finish_of(is_clean: Bool, is_short: Bool) -> Finish {
  Tile {
    front: [],
    back: [],
    trailer: [],
    centimeters: 0,
    marks: Marks { is_clean, is_short },
  }.finish()
}

expect finish_of(false, false) == :terracotta and finish_of(true, true) == :gilded
expect finish_of(true, false) == :glazed and finish_of(false, true) == :glazed
