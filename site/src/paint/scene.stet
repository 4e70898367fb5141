// Everything in the yard that a ride changes. It's painted on a canvas above the ground's.
import browser
import ./bicycle { paint_rig }
import ./brush { Pen, chalk, disc, placed, polyline, shade, slab, stroke }
import ./ground { wall_thickness }
import ./pottery { paint_bowl, paint_lump }
import ../ride { Ride }
import ../vector { Vector }
import ../yard { gate_width, yard_size }

pub fn paint_scene(pen: Pen, ride: Ride) {
  for lump in ride.yard.lumps { paint_lump(pen, lump) }
  for bowl in ride.yard.bowls { paint_bowl(pen, bowl) }
  gate = Vector(yard_size - wall_thickness / 2.0, ride.yard.gate)
  placed(pen, gate, 0.0, () => paint_gate(pen, ride.is_gate_open()))
  paint_rig(pen, ride.yard.rig, ride.pose(), 0.0, F64(ride.centimeters()) / 25.0)
}

fn paint_gate(pen: Pen, is_open: Bool) {
  half = gate_width / 2.0
  if is_open {
    brush.glow(pen, Vector(10.0, 0.0), 85.0, "255 232 160", 0.85)
  } else {
    slab(pen, Vector(-3.0, -half), Vector(12.0, gate_width), 2.0, shade)
    for top in [-half, 1.0] {
      slab(pen, Vector(-7.0, top), Vector(12.0, half - 1.0), 2.0, "#2f5d5a")
    }

    slab(pen, Vector(-4.0, -12.0), Vector(6.0, 24.0), 2.0, "#e3c169")
  }

  for x in [-46.0, -31.0] {
    arrow = polyline([Vector(x, -13.0), Vector(x + 11.0, 0.0), Vector(x, 13.0)])
    stroke(pen, arrow, 4.5, if is_open { "#2f5d5a" } else { "rgb(255 250 235 / 0.55)" })
  }

  for y in [-half, half] {
    disc(pen, Vector(0.0, y), 11.0, "#48342a")
    disc(pen, Vector(0.0, y), 8.0, "#d9c7a8")
  }
}
