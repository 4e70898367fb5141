// The page's words for rigs, rides and tiles, and for what the workshop refuses or still needs.
import ./design { max_name_length, max_par, min_par }
import ./fault { Fault }
import ./layout { Kind }
import ./made { Need, max_meters }
import ./ride { Status, Stop, max_steps, step_length }
import ./rig { Rig, Wheel, steering_limit }
import ./tile { Finish }

pub table wheel_name(wheel: Wheel) -> Str {
  :front   => "front wheel"
  :back    => "back wheel"
  :trailer => "trailer"
}

pub table rig_name(rig: Rig) -> Str {
  :bicycle             => "Bicycle"
  :tandem              => "Tandem"
  :bicycle_and_trailer => "Trailer"
}

pub fn kind_name(kind: Kind) -> Text {
  match kind {
    :lump(wheel) => "Lump for the {wheel_name(wheel)}"
    :bowl(_) => "Bowl"
  }
}

// This rounds up, so that a ride that's just over par never reads as par.
pub fn meters(centimeters: Int) -> Text {
  tenths = centimeters.ceil_div(10)
  "{tenths / 10}.{tenths % 10} m"
}

expect meters(0) == "0.0 m" and meters(1100) == "11.0 m" and meters(1102) == "11.1 m"

pub fn reason_for(stop: Stop) -> Text {
  match stop {
    :too_sharp => "Too sharp! The handlebars only turn {steering_limit}°."
    :no_reversing => "There’s no reversing in this yard."
    :jackknifed => "The trailer jackknifed."
    :hit_bowl(wheel, _) => "Crunch! The {wheel_name(wheel)} hit a bowl."
    :hit_wall(wheel) => "The {wheel_name(wheel)} reached the edge of the yard."
    :gate_shut => "The gate stays shut until every lump is pressed."
    :clay_dried => "After {max_steps * step_length / 100} m, the clay has dried."
  }
}

pub fn reason_against(fault: Fault) -> Text {
  match fault {
    :long_name => "A name can have up to {max_name_length} characters."
    :bad_par => "Par has to be a whole number of meters from {min_par} to {max_par}, or blank."
    :not_centimeters(field) => "“{field}” has to be a whole number of centimeters."
    :bad_opening =>
      "The entrance and the gate have to be {layout.min_opening} to {layout.max_opening} cm down."
    :too_many_lumps => "A yard can have up to {layout.max_lumps} lumps."
    :too_many_bowls => "A yard can have up to {layout.max_bowls} bowls."
    :bad_radius => "A bowl’s radius has to be {layout.min_radius} to {layout.max_radius} cm."
    :no_trailer => "A lump that’s marked for the trailer needs a rig that has one."
    :near_edge => "All of a piece has to be {layout.near_edge} cm or more from the yard’s edge."
    :overlap => "One piece can’t overlap another."
    :under_wheel(wheel) => "The {wheel_name(wheel)} would start on a piece."
  }
}

pub fn need_name(need: Need, status: Status) -> Text {
  match (need, status) {
    (:name, _) => "a name"
    (:lump, _) => "a lump"
    (:finished_ride, :stopped(stop)) => "a test ride that leaves by the gate. {reason_for(stop)}"
    (:finished_ride, _) => "a test ride that leaves by the gate"
    (:clean_ride, _) => "a test ride with no smudge, where no wheel crosses another’s lump"
    (:short_ride, _) => "a test ride of no more than {max_meters} m"
    (:ride_within_par, _) => "a shorter test ride or a higher par, so that both stars can be won"
  }
}

pub table advice_for(finish: Finish) -> Str {
  :terracotta => "Good honest clay. One star would earn it a glaze, and both would earn it gold."
  :glazed     => "One star earns it a glaze. With both, the potter gets out the gold."
  :gilded     => "Both stars! The back wheel’s side of the story is set down in gold."
}
