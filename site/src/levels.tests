import ./level { Marks }
import ./route { ride_along }

test "the potter's route finishes each yard, and earns both marks" {
  level = all[each(0..all.size)]
  ride = ride_along(level.route, level.yard)
  expect ride.status == :finished
  expect level.marks_for(ride) == Marks { is_clean: true, is_short: true }
}

test "each yard is entered where the one before was left" {
  for i in 1..all.size { expect all[i].yard.entrance == all[i - 1].yard.gate }
}

expect Set.of(all.map(level => level.id)).size == all.size
