// The potter's own way through a yard, written as the lines and arcs that a hand would draw.
import ./line { Line }
import ./ride { Ride }
import ./rig { Gear }
import ./vector { Vector }
import ./yard { Yard }

pub type Leg =
  | straight(length: Int)
  | left(radius: Int, degrees: Int)
  | right(radius: Int, degrees: Int)
  // The line doubles back, by turning clockwise on the spot.
  | turn_back(degrees: Int)

// How long the leg is, and how many radians it turns clockwise.
fn Leg.shape(self) -> (F64, F64) {
  match self {
    :straight(length) => (F64(length), 0.0)
    :left(radius, degrees) => (F64(radius * degrees).to_radians(), -F64(degrees).to_radians())
    :right(radius, degrees) => (F64(radius * degrees).to_radians(), F64(degrees).to_radians())
    :turn_back(degrees) => (0.0, F64(degrees).to_radians())
  }
}

// The places that the pointer passes between two turns back, including both of those.
pub data Stretch { gear: Gear, points: List<Vector> }

// The first stretch starts at the front wheel, and each of the others where the route turns back.
pub fn stretches_of(route: [Leg], yard: Yard) -> List<Stretch> {
  var place = yard.start().front, heading = 0.0
  var done = List<Stretch>(), stretch = Stretch { gear: :forward, points: [place] }
  for leg in route {
    if leg is :turn_back(_) {
      gear: Gear = if stretch.gear == :forward { :backward } else { :forward }
      done.push(replace(edit stretch, Stretch { gear, points: [place] }))
    }

    (length, turn) = leg.shape()
    count = (length / 2.0).ceil().to_int_clamped()
    for i in 0..count {
      place += Vector.at_angle(heading + turn * (F64(i) + 0.5) / F64(count)) * (length / F64(count))
      stretch.points.push(place)
    }

    heading += turn
  }

  done + [stretch]
}

// The ride that a player would get by drawing the route.
pub fn ride_along(route: [Leg], yard: Yard) -> Ride {
  var ride = Ride(yard), line = Line(yard.start().front, yard.start().front)
  for stretch in stretches_of(route, yard) {
    for point in stretch.points { line.draw_to(point) }
  }

  line.lead(edit ride)
  ride
}
