// A potter's yard: a square of wet ground, with bowls to miss and lumps of clay to roll over.
import ./notch { on_nearest_notch }
import ./rig { Pose, Rig, Wheel }
import ./rules
import ./vector { Vector }

pub const yard_size = 800.0
pub const gate_width = 120.0
pub const lump_radius = 20.0

// This is as near as a wheel can get to the edge of the yard, where the wall is.
const wall_margin = 36.0
const half_tire_width = 4.0

pub data Bowl { center: Vector, radius: F64 }
pub data Lump { center: Vector, wheel: Wheel }

type Opening = F64 where wall_margin <= it <= yard_size - wall_margin

pub data Yard {
  rig: Rig = :bicycle,
  allows_reversing: Bool = false,
  // How far down the left wall the way in is, and how far down the right wall the gate is.
  entrance: Opening,
  gate: Opening,
  bowls: List<Bowl> = [],
  lumps: List<Lump> = [],
  // Whether each step's heading is rounded, so that a link can hold the ride exactly.
  rounds_headings: Bool = false,
  has_puddles: Bool = true,
}

// The heading that a line or a key gives the front wheel, when it points this way.
pub fn Yard.heading_for(self, angle: F64) -> F64 {
  if @rounds_headings { on_nearest_notch(angle) } else { angle }
}

pub fn Yard.start(self) -> Pose { @rig.parked(Vector(wall_margin + 10.0, @entrance)) }

pub fn Yard.is_through_gate(self, place: Vector) -> Bool {
  place.x > yard_size - wall_margin and (place.y - @gate).abs() <= gate_width / 2.0
}

pub fn is_inside_walls(place: Vector) -> Bool {
  claim result == rules.is_in_yard(place)

  far_side = yard_size - wall_margin
  wall_margin <= place.x <= far_side and wall_margin <= place.y <= far_side
}

// Only a wheel can hit a bowl, since the frame passes over it.
pub fn Bowl.is_hit_by(self, wheel: Wheel, pose: Pose) -> Bool {
  claim result == rules.touches_bowl(wheel, pose, self)

  place = pose.place_of(wheel) else return false
  place.distance_to(@center) < @radius + half_tire_width
}

pub fn Lump.is_under(self, wheel: Wheel, pose: Pose) -> Bool {
  claim result == rules.touches_lump(wheel, pose, self)

  place = pose.place_of(wheel) else return false
  place.distance_to(@center) <= lump_radius
}
