// A level is a yard, with its part of the story and the marks that a ride there can earn.
import json { Json }
import ./rig { Wheel }
import ./ride { Ride }
import ./route { Leg }
import ./rules { was_smudged }
import ./vector { Vector }
import ./yard { Bowl, Lump, Yard }

// Where tiles hang. The wall has the twelve yards', and the shelf has the made ones'.
pub type Rack = wall | shelf

pub data Level {
  // Tiles are saved under this, so it mustn't change.
  key id: Text,
  title: Text,
  story: Text,
  tip: Text,
  glaze_hue: Int,
  // The open yard has no par, and no stars to earn.
  par_meters: Size?,
  // The workshop has none, since a test ride makes no tile.
  rack: Rack? = :wall,
  yard: Yard,
  route: List<Leg>,
}

pub fn Level.is_open_yard(self) -> Bool { @par_meters is none }

// A ride is clean if no wheel touched another's lump, and short if it's no longer than par.
pub data Marks { is_clean: Bool, is_short: Bool }
pub Marks is Json

pub fn Marks.stars(self) -> Int { Int(@is_clean) + Int(@is_short) }

pub fn Level.marks_for(self, ride: Ride) -> Marks {
  claim result.is_clean == every lump in ride.yard.lumps { not was_smudged(lump, ride.poses) }
  claim result.is_short == if @par_meters is some(par) { (ride.poses.size - 1) * 2 <= par * 100 }

  Marks {
    is_clean: not ride.yard.lumps.any(lump => ride.has_smudged(lump)),
    is_short: not (@par_meters is some(par) and ride.centimeters() > par * 100),
  }
}

pub fn bowl(x: Int, y: Int, radius: Int) -> Bowl {
  Bowl { center: Vector(F64(x), F64(y)), radius: F64(radius) }
}

pub fn lump(wheel: Wheel, x: Int, y: Int) -> Lump { Lump { center: Vector(F64(x), F64(y)), wheel } }
