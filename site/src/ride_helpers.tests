// Rides and tiles for tests of the rules.
import ./level { Marks }
import ./ride { Ride }
import ./tile { Tile }

// Rolls with the handlebars held at an angle. Adding 180 degrees reverses.
pub fn pedal(edit ride: Ride, steps: Int, degrees: F64 = 0.0) {
  for _ in 0..steps {
    ride.roll(ride.yard.heading_for(ride.pose().frame().angle() + degrees.to_radians()))
  }
}

// A tile with no tracks.
pub fn tile_of(centimeters: Size, is_clean: Bool = true, is_short: Bool = true) -> Tile {
  Tile { front: [], back: [], trailer: [], centimeters, marks: Marks { is_clean, is_short } }
}
