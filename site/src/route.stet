// The potter's or a maker's way through a yard, as the lines and arcs that a hand would draw.
import ./line { Line, look_ahead }
import ./ride { Ride }
import ./rig { Gear }
import ./vector { Vector }
import ./yard { Yard }

pub type Leg =
  | straight(length: Int)
  | left(radius: Int, degrees: Int)
  | right(radius: Int, degrees: Int)
  // The line doubles back, by turning clockwise on the spot.
  | turn_back(degrees: Int)
  // A maker's route is a run of these, about 2 cm apart.
  | point(Vector)

// How long the leg is, and how many radians it turns clockwise.
fn Leg.shape(self) -> (F64, F64) {
  match self {
    :straight(length) => (F64(length), 0.0)
    :left(radius, degrees) => (F64(radius * degrees).to_radians(), -F64(degrees).to_radians())
    :right(radius, degrees) => (F64(radius * degrees).to_radians(), F64(degrees).to_radians())
    :turn_back(degrees) => (0.0, F64(degrees).to_radians())
    :point(_) => (0.0, 0.0)
  }
}

// The places that the pointer passes between two turns back, including both of those.
pub data Stretch { gear: Gear, points: List<Vector> }

// The first stretch starts at the front wheel, and each of the others where the route turns back.
pub fn stretches_of(route: [Leg], yard: Yard) -> List<Stretch> {
  var place = yard.start().front, heading = 0.0
  var done = List<Stretch>(), stretch = Stretch { gear: :forward, points: [place] }
  for leg in route {
    if leg is :turn_back(_) {
      gear: Gear = if stretch.gear == :forward { :backward } else { :forward }
      done.push(replace(edit stretch, Stretch { gear, points: [place] }))
    }

    if leg is :point(point) {
      place = point
      stretch.points.push(place)
    }

    (length, turn) = leg.shape()
    count = (length / 2.0).ceil().to_int_clamped()
    for i in 0..count {
      place += Vector.at_angle(heading + turn * (F64(i) + 0.5) / F64(count)) * (length / F64(count))
      stretch.points.push(place)
    }

    heading += turn
  }

  done + [stretch]
}

// The ride that a player would get by drawing the route.
pub fn ride_along(route: [Leg], yard: Yard) -> Ride {
  var ride = Ride(yard), line = Line(yard.start().front, yard.start().front)
  for stretch in stretches_of(route, yard) {
    for point in stretch.points { line.draw_to(point) }
  }

  line.lead(edit ride)
  ride
}

// The line to draw for this ride. That isn't the front wheel's track, since the wheel aims at the
// first point that's beyond its look-ahead. So each step has a point that's just beyond.
pub fn route_of(ride: Ride) -> List<Leg> {
  var route = List<Leg>(), is_reversing = false
  for step, heading in ride.headings {
    if (Vector.at_angle(heading).dot(ride.poses[step].frame()) < 0.0) != is_reversing {
      // The ring goes half a step further, so that a pointer that's a little short will do.
      if step > 0 { route.push(point_beyond(ride, step - 1, 1.0)) }
      route.push(:turn_back(180))
      is_reversing = not is_reversing
    }

    route.push(point_beyond(ride, step, 0.001))
  }

  // Like the potter's routes, it carries on through the gateway.
  if ride.status is :finished { route.push(point_beyond(ride, ride.steps(), 16.0)) }
  route
}

fn point_beyond(ride: Ride, step: Int, centimeters: F64) -> Leg {
  :point(ride.poses[step].front + Vector.at_angle(ride.headings[step]) * (look_ahead + centimeters))
}
