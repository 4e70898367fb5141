import math { tau }
import random { Rng }
import ./level { Marks }
import ./line { Line }
import ./sample_yards { corner, delivery, kept }
import ./page_helpers { Grip }
import ./ride { Ride }
import ./rig { Wheel }
import ./route { ride_along, stretches_of }
import ./tile { pressed_from }
import ./vector { Vector }

test "the potter's route finishes each yard, and earns both marks" {
  level = all[each(0..all.size)]
  ride = ride_along(level.route, level.yard)
  expect ride.status == :finished
  expect level.marks_for(ride) == Marks { is_clean: true, is_short: true }
}

test "no wheel starts in a bowl or on a lump" {
  yard = all[each(0..all.size)].yard
  for wheel in Wheel.all {
    expect not yard.bowls.any(bowl => bowl.is_hit_by(wheel, yard.start()))
    expect not yard.lumps.any(lump => lump.is_under(wheel, yard.start()))
  }
}

// That step isn't taken, so such a lump could leave the gate shut.
test "no lump is within its own wheel's reach on the step into the gateway" {
  yard = all[each(0..all.size)].yard
  start = yard.start()
  for lump in yard.lumps {
    wheel = start.place_of(lump.wheel) else panic("the rig has each lump's wheel")
    gateway = Vector(764.0, lump.center.y.clamp(yard.gate - 60.0, yard.gate + 60.0))
    expect lump.center.distance_to(gateway) > start.front.distance_to(wheel) + 20.0
  }
}

test "each yard is entered where the one before was left" {
  for i in 1..all.size { expect all[i].yard.entrance == all[i - 1].yard.gate }
}

expect Set.of(all.map(level => level.id)).size == all.size

// With no par and nothing to smudge, the open yard's tile is always gilded.
expect all.filter(level => level.is_open_yard()).map(level => level.yard.lumps.size) == [0]

// How far a hand is off along one axis, in centimeters.
data Wave { height: F64, length: F64, phase: F64 }

fn any_wave(height: F64, edit rng: Rng) -> Wave {
  Wave { height, length: 150.0 + 450.0 * rng.float(), phase: tau * rng.float() }
}

fn Wave.at(self, along: F64) -> F64 { @height * (tau * along / @length + @phase).sin() }

// Traces the hint with a hand that's off by up to `shake` centimeters each way. Its pointer reports
// one point in `stride`.
fn traced(level: Level, grip: Grip, shake: F64, stride: Int, edit rng: Rng) -> Ride {
  (across, down) = (any_wave(shake, edit rng), any_wave(shake, edit rng))
  var ride = Ride(level.yard), along = 0.0
  var line = Line(ride.pose().front, ride.pose().front + Vector(across.at(0.0), down.at(0.0)))
  for turns, stretch in stretches_of(level.route, level.yard) {
    for i, point in stretch.points {
      if i > 0 { along += stretch.points[i - 1].distance_to(point) }
      pointer = point + Vector(across.at(along), down.at(along))
      if i == 0 and turns > 0 and grip != :keeps_hold {
        wheel = ride.pose().front
        line = Line(wheel, if grip == :presses_wheel { wheel } else { pointer })
      }

      if i % stride == 0 or i == stretch.points.size - 1 { line.draw_to(pointer) }
    }

    line.lead(edit ride)
  }

  ride
}

fn is_gilded(ride: Ride, level: Level) -> Bool { pressed_from(ride, level)?.finish() == :gilded }

fn is_backward(ride: Ride, step: Int) -> Bool {
  before = ride.poses[step - 1]
  (ride.poses[step].front - before.front).dot(before.frame()) < 0.0
}

// In centimeters.
fn longest_reverse(ride: Ride) -> Int {
  var longest = 0, run = 0
  for step in 1..=ride.steps() {
    run = if is_backward(ride, step) { run + 2 } else { 0 }
    longest = max(longest, run)
  }

  longest
}

test "an exact tracing of any hint earns both stars, at any speed, with or without letting go" {
  level = all[each(0..all.size)]
  var rng = random.new(0)
  for grip in Grip.all {
    for stride in 1..=10 {
      ride = traced(level, grip, 0.0, stride, edit rng)
      expect is_gilded(ride, level)
      if reversing.levels.has(level) { expect longest_reverse(ride) >= 150 }
    }
  }
}

test "an exact tracing of a maker's corner or reversing trailer earns both stars" {
  level = kept(each(corner(), delivery())).level
  var rng = random.new(0)
  for grip in Grip.all {
    for stride in 1..=10 {
      expect is_gilded(traced(level, grip, 0.0, stride, edit rng), level)
    }
  }
}

test "at least 90 of 100 shaky tracings of any hint earn both stars" {
  set_time_limit(2m)
  var rng = random.new(1), fragile = List<Text>()
  for level in all {
    for grip in Grip.all {
      var gilded = 0
      for i in 0..100 {
        gilded += Int(is_gilded(traced(level, grip, 2.0, 1 + i % 10, edit rng), level))
      }

      if gilded < 90 { fragile.push("{level.id}, {grip.name}: {gilded}") }
    }
  }

  expect fragile == []
}

test "each reversing yard's hint backs onto a lump that has bowls around it" {
  level = reversing.levels[each(0..reversing.levels.size)]
  (lump, ride) = (level.yard.lumps[0], ride_along(level.route, level.yard))
  step = ride.poses.find_where(pose => lump.is_under(lump.wheel, pose)) else panic("it's pressed")
  expect is_backward(ride, step)
  expect level.yard.bowls.count(bowl => bowl.center.distance_to(lump.center) < 135.0) >= 4
}

// A player who came to a ring too early would turn back there.
test "no stretch of a hint runs through the ring of a turn that isn't its own" {
  level = reversing.levels[each(0..reversing.levels.size)]
  stretches = stretches_of(level.route, level.yard)
  for turn in stretches[1..].map(stretch => stretch.points[0]) {
    near = stretches.count(stretch => stretch.points.any(point => point.distance_to(turn) < 30.0))
    expect near == 2
  }
}
