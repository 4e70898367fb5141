import ./level { bowl }

test reason_for {
  :too_sharp                              => "Too sharp! The handlebars only turn 60°."
  :no_reversing                           => "There’s no reversing in this yard."
  :jackknifed                             => "The trailer jackknifed."
  :hit_bowl(:trailer, bowl(400, 400, 30)) => "Crunch! The trailer hit a bowl."
  :hit_wall(:back)                        => "The back wheel reached the edge of the yard."
  :gate_shut                              => "The gate stays shut until every lump is pressed."
  :clay_dried                             => "After 150 m, the clay has dried."
}

test reason_against {
  :bad_par                 => "Par has to be a whole number of meters from 1 to 99, or blank."
  :not_centimeters("Gate") => "“Gate” has to be a whole number of centimeters."
  :bad_opening             => "The entrance and the gate have to be 100 to 700 cm down."
}
