// Why the workshop refuses an edit or an entry. words.stet has the reason that's given for each.
import ./rig { Wheel }

pub type Fault =
  | long_name
  | bad_par
  | not_centimeters(field: Text)
  | bad_opening
  | too_many_lumps
  | too_many_bowls
  | bad_radius
  | no_trailer
  | near_edge
  | overlap
  | under_wheel(Wheel)
