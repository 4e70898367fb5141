// The bowls and the lumps of clay.
import browser
import ./brush {
  Pen, blob, chalk, circle, dashed, disc, glow, placed, shade, shadow_fall, stroke, wheel_color,
}
import ./tread { tread_along }
import ../vector { Vector }
import ../yard { Bowl, Lump, lump_radius }

const rim_color = "#fbf4e4"

pub fn paint_bowl(pen: Pen, bowl: Bowl) {
  Bowl { center, radius } = bowl
  glow(pen, center + shadow_fall * (radius * 0.3), radius * 1.25, "45 28 15", 0.6)
  disc(pen, center, radius, rim_color)
  stroke(pen, circle(center, radius), 1.0, "rgb(110 85 60 / 0.5)")

  // The hollow is lit on the side that's away from the light.
  (near, far) = (center - shadow_fall * radius, center + shadow_fall * radius)
  hollow = pen.create_linear_gradient(near.x, near.y, far.x, far.y)
  hollow.add_color_stop(0, "#ad9a7c")
  hollow.add_color_stop(0.8, "#f6edda")
  pen.fill_style = hollow
  pen.fill(circle(center, radius * 0.86))
  for share in [0.5, 0.62, 0.74] {
    stroke(pen, circle(center, radius * share), 0.8, "rgb(120 95 65 / 0.2)")
  }

  disc(pen, center, radius * 0.34, "#e6dac2")
  if radius > 31.0 {
    dashed(pen, circle(center, radius * 0.68), 3.0, "#9b7f5c", dash: 0.1)
  }
}

// Cracks spread from the side of the bowl that the wheel hit.
pub fn paint_cracks(pen: Pen, bowl: Bowl, wheel: Vector) {
  cracks = Path2D("M10 0 6 1 3-1-1 1-4-1-9 2 M6 1 5 4 1 6 0 10 M3-1 2-5-2-6-4-9 M10 0 7-3 8-6")
  placed(pen, bowl.center, (wheel - bowl.center).angle(), () => {
    pen.scale(bowl.radius / 10.0, bowl.radius / 10.0)
    stroke(pen, cracks, 22.0 / bowl.radius, "#4a3526")
  })
}

// A lump that its wheel has flattened.
pub fn paint_splat(pen: Pen, lump: Lump) {
  pen.global_alpha = 0.4
  pen.fill_style = wheel_color(lump.wheel)
  pen.fill(blob(lump.center, lump_radius * 1.3, 0.07))
  for drop in 0..9 {
    way = Vector.at_angle(F64(drop) * 2.4 + lump.center.x) * F64(33 + drop % 3 * 3)
    disc(pen, lump.center + way, F64(4 - drop % 3), wheel_color(lump.wheel))
  }

  pen.global_alpha = 1
}

// A dark ring shows that the wrong wheel has been over a lump.
pub fn paint_smudge(pen: Pen, lump: Lump) {
  dashed(pen, circle(lump.center, lump_radius + 7.0), 3.5, "rgb(50 35 25 / 0.7)", dash: 5.1)
}

pub fn paint_lump(pen: Pen, lump: Lump) {
  outline = blob(lump.center, lump_radius, 0.04)
  pen.fill_style = shade
  placed(pen, shadow_fall * 5.0, 0.0, () => pen.fill(outline))
  pen.fill_style = wheel_color(lump.wheel)
  pen.fill(outline)
  glow(pen, lump.center - shadow_fall * 6.0, 13.0, "255 240 225", 0.28)

  half = Vector(13.5, 0.0)
  stroke(pen, tread_along([lump.center - half, lump.center + half], lump.wheel), 2.2, chalk)
}
