// A yard that has been kept. The workshop, a link and a save all come by one through `Made.of`.
import codec
import json { Json }
import sha256 { sha256 }
import unicode
import ./design { Design }
import ./layout_rules { is_lawful }
import ./level { Level }
import ./link { fragment_for }
import ./ride { Ride }
import ./route { route_of }
import ./rules { was_smudged }
import ./tile { pressed_from }
import ./words { meters }

pub const max_meters = 40

// What keeping a yard asks for.
pub type Need = name | lump | finished_ride | clean_ride | short_ride | ride_within_par

// `ride` is the test ride, in the yard as it stands.
pub fn Need.is_met(self, design: Design, ride: Ride) -> Bool {
  match self {
    :name => not unicode.trim(design.name).is_empty()
    :lump => not ride.yard.lumps.is_empty()
    :finished_ride => ride.status is :finished
    :clean_ride => not ride.yard.lumps.any(lump => ride.has_smudged(lump))
    :short_ride => ride.centimeters() <= max_meters * 100
    // Otherwise there might be no way to earn both stars.
    :ride_within_par => not (design.par is some(par) and ride.centimeters() > par * 100)
  }
}

spec fn length_of(ride: Ride) -> Int { (ride.poses.size - 1) * 2 }

// The usual par is the ride plus a tenth, rounded up to whole meters.
spec fn is_usual_par(par: Int, ride: Ride) -> Bool {
  (par - 1) * 1000 < length_of(ride) * 11 <= par * 1000
}

spec fn is_fit_to_keep(design: Design, ride: Ride) -> Bool {
  not unicode.trim(design.name).is_empty()
    and ride.yard.lumps.size >= 1
    and ride.status is :finished
    and length_of(ride) <= 4000
    and (if design.par is some(par) { length_of(ride) <= par * 100 })
    and every lump in ride.yard.lumps { not was_smudged(lump, ride.poses) }
}

pub type Made { pub readonly design: Design, pub readonly ride: Ride, pub readonly level: Level }
  claim is_lawful(@design.layout) and is_fit_to_keep(@design, @ride)
  claim identical(@level.yard, @design.layout.yard()) and identical(@ride.yard, @level.yard)
  // The design holds the yard's par just if that isn't the usual one, so a yard has one spelling.
  claim @level.par_meters is some(par)
    and if is_usual_par(par, @ride) { @design.par is none } else { @design.par == par }

// Only the design is saved, and it's ridden again as it's read.
pub Made is Json

pub Made is StandIn {
  fn stand_in(self) -> Design { @design }
  fn from_stand_in(take design: Design) -> Made? { Made.of(design) }
}

pub fn Made.of(design: Design) -> Made? {
  claim (result is not none) == is_fit_to_keep(design, design.ride())
  claim if result is some(made) {
    made.design.name == design.name
      and made.design.layout == design.layout
      and identical(made.ride, design.ride())
  }

  // The yard has the par that was typed, or else the usual one.
  claim if result is some(made) {
    made.level.par_meters is some(par)
      and if design.par is some(typed) { par == typed } else { is_usual_par(par, made.ride) }
  }

  ride = design.ride()
  if not Need.all.all(need => need.is_met(design, ride)) { return none }

  // Steps beyond the gate are dropped, and so is a par that's the usual one, so that neither can
  // make one yard into two.
  own_par = if design.par == usual_par(ride) { none } else { design.par }
  kept = design.with_ride(ride).with_par(own_par)
  Made { design: kept, level: level_for(kept, ride), ride }
}

pub proof fn can_be_won(made: Made) {
  claim pressed_from(made.ride, made.level) is some(tile) and tile.finish() == :gilded
}

fn usual_par(ride: Ride) -> Size { (ride.centimeters() * 11).ceil_div(1000) }

fn level_for(design: Design, ride: Ride) -> Level {
  // The same yard has the same id in every tab, and no other yard has it.
  digest = sha256(fragment_for(design))
  Level {
    id: "made-{codec.hex(digest[..16])}",
    title: design.name,
    story: "Somebody laid this out just for me.",
    tip: "Its maker rode it in {meters(ride.centimeters())}, without a smudge. Hint shows how.",
    glaze_hue: Int(digest[16]) * 360 / 256,
    par_meters: design.par else usual_par(ride),
    rack: :shelf,
    yard: ride.yard,
    route: route_of(ride),
  }
}
