// What's saved of an unfinished ride. It's ridden again from its headings, so no save can make a
// ride that breaks the rules, even if it's damaged or its yard has changed.
import json { Json }
import ./level { Level }
import ./ride { Ride }
import ./rig { Rig }
import ./yard { Yard }

// A line or a key gives under two turns either way. A huge angle would have no usable direction.
type Headings = List<F64> where it.all(heading => heading.abs() <= 13.0)

pub data Draft { rig: Rig, headings: Headings }
pub Draft is Json

// A finished ride has made its tile, so its yard begins afresh.
pub fn draft_of(ride: Ride) -> Draft {
  Draft { rig: ride.yard.rig, headings: if ride.status is :finished { [] } else { ride.headings } }
}

pub fn Draft.resumed_in(self, level: Level) -> Ride {
  // A save can't change a puzzle, or finish it without its tile being hung.
  claim identical(Yard { ..result.yard, rig: level.yard.rig }, level.yard)
  claim result.yard.rig == if level.par_meters is none { @rig } else { level.yard.rig }
  claim result.status is not :finished

  var ride = Ride(if level.is_open_yard() { Yard { ..level.yard, rig: @rig } } else { level.yard })
  for heading in @headings { ride.roll(heading) }
  if ride.status is :finished { ride.wind_back(ride.steps()) }
  ride
}
