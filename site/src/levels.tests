import ./level { Marks }
import ./rig { Wheel }
import ./route { ride_along }
import ./vector { Vector }

test "the potter's route finishes each yard, and earns both marks" {
  level = all[each(0..all.size)]
  ride = ride_along(level.route, level.yard)
  expect ride.status == :finished
  expect level.marks_for(ride) == Marks { is_clean: true, is_short: true }
}

test "no wheel starts in a bowl or on a lump" {
  yard = all[each(0..all.size)].yard
  for wheel in Wheel.all {
    expect not yard.bowls.any(bowl => bowl.is_hit_by(wheel, yard.start()))
    expect not yard.lumps.any(lump => lump.is_under(wheel, yard.start()))
  }
}

// That step isn't taken, so such a lump could leave the gate shut.
test "no lump is within its own wheel's reach on the step into the gateway" {
  yard = all[each(0..all.size)].yard
  start = yard.start()
  for lump in yard.lumps {
    wheel = start.place_of(lump.wheel) else panic("the rig has each lump's wheel")
    gateway = Vector(764.0, lump.center.y.clamp(yard.gate - 60.0, yard.gate + 60.0))
    expect lump.center.distance_to(gateway) > start.front.distance_to(wheel) + 20.0
  }
}

test "each yard is entered where the one before was left" {
  for i in 1..all.size { expect all[i].yard.entrance == all[i - 1].yard.gate }
}

expect Set.of(all.map(level => level.id)).size == all.size

// With no par and nothing to smudge, the open yard's tile is always gilded.
expect all.filter(level => level.is_open_yard()).map(level => level.yard.lumps.size) == [0]
