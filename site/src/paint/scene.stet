// Everything in the yard that a ride changes. It's painted on a canvas above the ground's.
import browser
import math { pi }
import ./bicycle { paint_rig }
import ./brush {
  Pen, chalk, dashed, disc, glow, placed, polyline, shade, shadow_fall, slab, stroke, wheel_color,
}
import ./ground { wall_thickness }
import ./pottery { paint_bowl, paint_cracks, paint_lump, paint_smudge, paint_splat }
import ./tread { tread_along }
import ../ride { Ride }
import ../rig { Wheel, steering_limit }
import ../vector { Vector }
import ../yard { gate_width, yard_size }

const alarm_rgb = "200 30 30"

// `bars` is in degrees, and `unridden` is the part of the line that the front wheel hasn't reached.
pub fn paint_scene(pen: Pen, ride: Ride, bars: F64, unridden: [Vector]) {
  for wheel in Wheel.all { paint_track(pen, ride.track(wheel), wheel) }
  if ride.status is not :finished {
    paint_steering_fan(pen, ride)
    dashed(
      pen,
      polyline(unridden),
      3.0,
      if ride.status is :rolling { chalk } else { "rgb({alarm_rgb})" },
    )
  }

  paint_pottery(pen, ride)
  gate = Vector(yard_size - wall_thickness / 2.0, ride.yard.gate)
  placed(pen, gate, 0.0, () => paint_gate(pen, ride.is_gate_open()))
  paint_rig(pen, ride.yard.rig, ride.pose(), bars.to_radians(), F64(ride.centimeters()) / 25.0)
}

// A track is a rut with a lit edge, and the tire's tread along the bottom.
fn paint_track(pen: Pen, track: [Vector], wheel: Wheel) {
  rut = polyline(track)
  placed(pen, shadow_fall * 1.5, 0.0, () => stroke(pen, rut, 17.0, "rgb(255 248 230 / 0.3)"))
  stroke(pen, rut, 15.0, "rgb(85 58 36 / 0.27)")
  stroke(pen, tread_along(track, wheel), 2.4, wheel_color(wheel))
}

fn paint_pottery(pen: Pen, ride: Ride) {
  for lump in ride.yard.lumps {
    if ride.has_pressed(lump) { paint_splat(pen, lump) } else { paint_lump(pen, lump) }
    if ride.has_smudged(lump) { paint_smudge(pen, lump) }
  }

  for bowl in ride.yard.bowls { paint_bowl(pen, bowl) }
  if ride.status is :stopped(:hit_bowl(wheel, bowl)) {
    paint_cracks(pen, bowl, ride.pose().place_of(wheel) else panic("only a real wheel hits a bowl"))
  }
}

// The fan shows every way that the front wheel can go next.
fn paint_steering_fan(pen: Pen, ride: Ride) {
  rgb = if ride.status is :stopped(:too_sharp) { alarm_rgb } else { "255 252 240" }
  limit = F64(steering_limit).to_radians()
  fan = Path2D("M0 0")
  fan.arc(0, 0, 95, -limit, limit)
  fade = pen.create_radial_gradient(0, 0, 30, 0, 0, 95)
  fade.add_color_stop(0, "rgb({rgb} / 0.6)")
  fade.add_color_stop(1, "rgb({rgb} / 0)")
  pen.fill_style = fade

  pose = ride.pose()
  placed(pen, pose.front, pose.frame().angle(), () => pen.fill(fan))
  if ride.yard.allows_reversing {
    placed(pen, pose.front, pose.frame().angle() + pi, () => pen.fill(fan))
  }
}

fn paint_gate(pen: Pen, is_open: Bool) {
  half = gate_width / 2.0
  if is_open {
    glow(pen, Vector(10.0, 0.0), 85.0, "255 232 160", 0.85)
  } else {
    slab(pen, Vector(-3.0, -half), Vector(12.0, gate_width), 2.0, shade)
    for top in [-half, 1.0] {
      slab(pen, Vector(-7.0, top), Vector(12.0, half - 1.0), 2.0, "#2f5d5a")
    }

    slab(pen, Vector(-4.0, -12.0), Vector(6.0, 24.0), 2.0, "#e3c169")
  }

  for x in [-46.0, -31.0] {
    arrow = polyline([Vector(x, -13.0), Vector(x + 11.0, 0.0), Vector(x, 13.0)])
    stroke(pen, arrow, 4.5, if is_open { "#2f5d5a" } else { "rgb(255 250 235 / 0.55)" })
  }

  for y in [-half, half] {
    disc(pen, Vector(0.0, y), 11.0, "#48342a")
    disc(pen, Vector(0.0, y), 8.0, "#d9c7a8")
  }
}
