import ./ride_helpers { pedal }
import ./rig { Rig }

// A bicycle starts here with its back wheel at (46, 400), and its front wheel at (156, 400).
const bare_yard = Yard { entrance: 400.0, gate: 400.0 }

fn lump_at(x: F64, wheel: Wheel) -> Lump { Lump { center: Vector(x, 400.0), wheel } }

test "a turn beyond the limit stops the ride at that point, and it goes no further" {
  var ride = Ride(bare_yard)
  pedal(edit ride, 10)
  pedal(edit ride, 1, degrees: 61.0)
  pedal(edit ride, 10)
  expect ride.status == :stopped(:too_sharp)
  expect ride.pose().front == Vector(176.0, 400.0) and ride.centimeters() == 20
}

test "a lump counts only when its own wheel gets there" {
  lump = lump_at(300.0, :back)
  var ride = Ride(Yard { ..bare_yard, lumps: [lump] })
  expect not ride.has_smudged(lump)
  pedal(edit ride, 116)
  expect ride.pressed_count() == 0 and ride.has_smudged(lump)
  pedal(edit ride, 2)
  expect ride.pressed_count() == 1
}

test "a lump that's rolled over three times counts once" {
  lumps = [lump_at(200.0, :front), lump_at(700.0, :front)]
  var ride = Ride(Yard { ..bare_yard, allows_reversing: true, lumps })
  for degrees in [0.0, 180.0, 0.0] { pedal(edit ride, 40, degrees: degrees) }
  expect ride.status == :rolling and ride.pressed_count() == 1
  expect not ride.has_smudged(lumps[0])
}

test "each wheel's tally has just its own lumps" {
  lumps = [lump_at(200.0, :front), lump_at(120.0, :back), lump_at(260.0, :back)]
  var ride = Ride(Yard { ..bare_yard, lumps })
  pedal(edit ride, 60)
  expect ride.tally(:front) == Tally { pressed: 1, marked: 1 }
  expect ride.tally(:back) == Tally { pressed: 1, marked: 2 }
  expect ride.tally(:trailer) == Tally { pressed: 0, marked: 0 }
}

test "winding back gives up the lumps that were pressed later, and frees a stopped ride" {
  var ride = Ride(Yard { ..bare_yard, lumps: [lump_at(200.0, :front), lump_at(300.0, :front)] })
  pedal(edit ride, 100)
  pedal(edit ride, 1, degrees: 90.0)
  expect ride.pressed_count() == 2
  ride.wind_back(30)
  expect ride.pressed_count() == 1 and ride.status == :rolling and ride.centimeters() == 60
}

test "the gate lets the ride out only when every lump is pressed" {
  (wheel, status) = each((Wheel.back, Status.finished), (Wheel.trailer, Status.stopped(:gate_shut)))
  var ride = Ride(Yard { ..bare_yard, lumps: [lump_at(300.0, :front), lump_at(400.0, wheel)] })
  pedal(edit ride, 400)
  expect ride.status == status
}

test "the wall beside the gate stops the ride" {
  var ride = Ride(Yard { ..bare_yard, gate: 461.0 })
  pedal(edit ride, 400)
  expect ride.status == :stopped(:hit_wall(:front))
}

test "with every lump pressed, a bowl or the wall still stops the ride" {
  bowl = Bowl { center: Vector(600.0, 400.0), radius: 30.0 }
  (yard, stop) = each(
    (Yard { ..bare_yard, bowls: [bowl] }, Stop.hit_bowl(:front, bowl)),
    (Yard { ..bare_yard, gate: 339.0 }, Stop.hit_wall(:front)),
  )

  var ride = Ride(Yard { ..yard, lumps: [lump_at(300.0, :back)] })
  pedal(edit ride, 400)
  expect ride.is_gate_open() and ride.status == :stopped(stop)
}

test "an open gate lets the ride out right up to each post" {
  var ride = Ride(Yard { ..bare_yard, gate: each(340.0, 460.0) })
  pedal(edit ride, 400)
  expect ride.status == :finished and ride.pose().front == Vector(764.0, 400.0)
}

test "a turn beyond the limit stops the ride even in an open gate" {
  var ride = Ride(bare_yard)
  pedal(edit ride, 304)
  pedal(edit ride, 1, degrees: 61.0)
  expect ride.status == :stopped(:too_sharp)
}

test "the back wheel can cut the corner into a bowl that the front wheel missed" {
  bowl = Bowl { center: Vector(140.0, 480.0), radius: 20.0 }
  var ride = Ride(Yard { ..bare_yard, bowls: [bowl] })
  pedal(edit ride, 150, degrees: 50.0)
  expect ride.status == :stopped(:hit_bowl(:back, bowl))
}

test "a trailer can cut the corner into a bowl that both other wheels missed" {
  bowl = Bowl { center: Vector(190.0, 480.0), radius: 20.0 }
  var ride = Ride(Yard { ..bare_yard, rig: :bicycle_and_trailer, bowls: [bowl] })
  pedal(edit ride, 300, degrees: 45.0)
  expect ride.status == :stopped(:hit_bowl(:trailer, bowl))
}

test "a trailer smudges a lump that no other wheel has been over" {
  // The trailer starts at x = 46, and the back wheel at x = 136.
  lump = lump_at(90.0, each(Wheel.front, Wheel.back))
  var ride = Ride(Yard { ..bare_yard, rig: :bicycle_and_trailer, lumps: [lump] })
  pedal(edit ride, 11)
  expect not ride.has_smudged(lump)
  pedal(edit ride, 2)
  expect ride.has_smudged(lump) and not ride.has_pressed(lump)
}

test "the top and bottom walls stop a wheel 36 cm from the edge" {
  (entrance, degrees, y) = each((100.5, -30.0, 36.5), (699.5, 30.0, 763.5))
  var ride = Ride(Yard { ..bare_yard, entrance })
  for _ in 0..200 { ride.roll(degrees.to_radians()) }
  expect ride.status == :stopped(:hit_wall(:front)) and ride.pose().front.y.is_near(y, 1e-6)
}

test "reversing is refused unless the yard allows it" {
  (allows_reversing, stop) = each((false, Stop.no_reversing), (true, Stop.hit_wall(:back)))
  var ride = Ride(Yard { ..bare_yard, allows_reversing })
  pedal(edit ride, 20, degrees: 180.0)
  expect ride.status == :stopped(stop)
}

test "a trailer jackknifes in a long, tight turn" {
  var ride = Ride(Yard { ..bare_yard, rig: :bicycle_and_trailer })
  pedal(edit ride, 100)
  pedal(edit ride, 1000, degrees: 59.0)
  expect ride.status == :stopped(:jackknifed)
}

test "the handlebars stay as they were for the last step, going forward or backward" {
  (bars, gear) = (each(-35.0, 20.0), each(0.0, 180.0))
  var ride = Ride(Yard { ..bare_yard, allows_reversing: true })
  pedal(edit ride, 2, degrees: bars + gear)
  expect ride.last_steering().is_near(bars, 1e-6)
}

test "the clay dries after 150 meters" {
  var ride = Ride(bare_yard)
  pedal(edit ride, 150)
  pedal(edit ride, 8000, degrees: 50.0)
  expect ride.status == :stopped(:clay_dried) and ride.centimeters() == 15_000
}

type Degrees = Int where -180 <= it <= 180

// This measures with angles, so that it shares no arithmetic with the claims.
test "however it's steered, the frame keeps its length and the back wheel rolls along it" (
  rig: Rig,
  turns: List<Degrees>,
) {
  var ride = Ride(Yard { ..bare_yard, rig, allows_reversing: true })
  for degrees in turns {
    pedal(edit ride, 15, degrees: F64(degrees))
    ride.wind_back(ride.steps())
  }

  for i in 1..ride.poses.size {
    (before, after) = (ride.poses[i - 1], ride.poses[i])
    frame = after.frame()
    expect frame.x.hypot(frame.y).is_near(if rig == :tandem { 170.0 } else { 110.0 }, 1e-9)
    expect ((after.back - before.back).angle() - frame.angle()).sin().abs() < 1e-9
    expect ((after.front - before.front).angle() - before.frame().angle()).cos().abs() > 0.4999
  }
}

type Microradians = Int where -7_000_000 <= it <= 7_000_000

// The proofs take a heading's direction as given.
test "a step goes the way that it's headed" (microradians: Microradians) {
  heading = F64(microradians) / 1e6
  expect (direction_of(heading).angle() - heading).cos().is_near(1.0, 1e-12)
}

expect direction_of(30.0.to_radians()).distance_to(Vector(0.866025, 0.5)) < 1e-6
