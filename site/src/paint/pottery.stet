// The bowls and the lumps of clay.
import browser
import math { tau }
import ./brush {
  Pen, chalk, circle, dashed, disc, glow, placed, polyline, shade, shadow_fall, stroke, wheel_color,
}
import ./tread { tread_along }
import ../vector { Vector }
import ../yard { Bowl, Lump, lump_radius }

const rim_color = "#fbf4e4"

pub fn paint_bowl(pen: Pen, bowl: Bowl) {
  Bowl { center, radius } = bowl
  glow(pen, center + shadow_fall * (radius * 0.3), radius * 1.25, "45 28 15", 0.6)
  disc(pen, center, radius, rim_color)
  stroke(pen, circle(center, radius), 1.0, "rgb(110 85 60 / 0.5)")

  // The hollow is lit on the side that's away from the light.
  (near, far) = (center - shadow_fall * radius, center + shadow_fall * radius)
  hollow = pen.create_linear_gradient(near.x, near.y, far.x, far.y)
  hollow.add_color_stop(0, "#ad9a7c")
  hollow.add_color_stop(0.8, "#f6edda")
  pen.fill_style = hollow
  pen.fill(circle(center, radius * 0.86))
  for share in [0.5, 0.62, 0.74] {
    stroke(pen, circle(center, radius * share), 0.8, "rgb(120 95 65 / 0.2)")
  }

  disc(pen, center, radius * 0.34, "#e6dac2")
  if radius > 31.0 {
    dashed(pen, circle(center, radius * 0.68), 3.0, "#9b7f5c", dash: 0.1)
  }
}

pub fn paint_lump(pen: Pen, lump: Lump) {
  outline = blob(lump, lump_radius, 0.04)
  pen.fill_style = shade
  placed(pen, shadow_fall * 5.0, 0.0, () => pen.fill(outline))
  pen.fill_style = wheel_color(lump.wheel)
  pen.fill(outline)
  glow(pen, lump.center - shadow_fall * 6.0, 13.0, "255 240 225", 0.28)

  half = Vector(13.5, 0.0)
  stroke(pen, tread_along([lump.center - half, lump.center + half], lump.wheel), 2.2, chalk)
}

// A lumpy circle, whose shape depends on where the lump lies.
fn blob(lump: Lump, radius: F64, roughness: F64) -> Path2D {
  polyline(List.filled_by(49, i => {
    angle = tau * F64(i) / 48.0
    bumps = (angle * 3.0 + lump.center.x).sin() + (angle * 5.0 + lump.center.y).sin()
    lump.center + Vector.at_angle(angle) * (radius * (1.0 + roughness * bumps))
  }))
}
