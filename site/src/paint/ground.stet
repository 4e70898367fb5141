// The parts of a yard that a ride doesn't change, which are its wet floor and its wall.
import browser
import math { pi, tau }
import random { Rng }
import ./brush { Pen, blob, disc, glow, placed, rounded_box, shadow_fall, slab, stroke }
import ../vector { Vector }
import ../yard { Yard, gate_width, yard_size }

pub const wall_thickness = 22.0
const brick_length = 46.0

pub fn paint_ground(pen: Pen, yard: Yard) {
  var rng = random.new((yard.entrance * 1000.0 + yard.gate).to_int_clamped())
  pen.fill_style = "#c3ad90"
  pen.fill_rect(0, 0, yard_size, yard_size)
  paint_damp(pen, edit rng)
  for _ in 0..24 { paint_broom_marks(pen, edit rng) }
  paint_grit(pen, edit rng)

  if yard.has_puddles {
    for _ in 0..6 { paint_puddle(pen, edit rng) }
  }

  paint_walls(pen, yard, edit rng)
}

pub fn anywhere(edit rng: Rng) -> Vector { Vector(rng.float(), rng.float()) * yard_size }

fn paint_damp(pen: Pen, edit rng: Rng) {
  for _ in 0..26 {
    glow(pen, anywhere(edit rng), 50.0 + rng.float() * 110.0, "118 92 66", 0.1)
    glow(pen, anywhere(edit rng), 40.0 + rng.float() * 100.0, "226 230 226", 0.13)
  }
}

fn paint_broom_marks(pen: Pen, edit rng: Rng) {
  center = anywhere(edit rng)
  radius = 90.0 + rng.float() * 90.0
  angle = rng.float() * tau
  for bristle in 0..8 {
    sweep = Path2D()
    from = angle + rng.float() * 0.2
    sweep.arc(center.x, center.y, radius + F64(bristle) * 3.5, from, from + 0.5 + rng.float() * 0.3)
    color = if bristle % 2 == 0 { "rgb(255 252 240 / 0.12)" } else { "rgb(80 55 35 / 0.05)" }
    stroke(pen, sweep, 1.0 + rng.float() * 1.5, color)
  }
}

fn paint_grit(pen: Pen, edit rng: Rng) {
  for _ in 0..350 {
    disc(pen, anywhere(edit rng), 0.5 + rng.float(), "rgb(70 48 30 / 0.2)")
    disc(pen, anywhere(edit rng), 0.4 + rng.float() * 0.7, "rgb(255 255 250 / 0.35)")
  }
}

// A puddle is a film of sky with a glint. It's faint, so that nobody tries to steer around it.
fn paint_puddle(pen: Pen, edit rng: Rng) {
  center = anywhere(edit rng)
  radius = 35.0 + rng.float() * 35.0
  shore = blob(center, radius, 0.09)
  pen.save()
  pen.translate(0, center.y * 0.45)
  pen.scale(1, 0.55)
  stroke(pen, shore, 16.0, "rgb(95 70 48 / 0.09)")
  pen.fill_style = "rgb(200 216 222 / 0.36)"
  pen.fill(shore)
  pen.clip(shore)
  placed(pen, shadow_fall * -2.0, 0.0, () => stroke(pen, shore, 2.5, "rgb(255 255 255 / 0.35)"))
  pen.restore()
}

fn paint_walls(pen: Pen, yard: Yard, edit rng: Rng) {
  edge = rounded_box(Vector(3.0, 4.0), Vector(yard_size, yard_size), 0.0)
  for width in [52.0, 60.0, 70.0] { stroke(pen, edge, width, "rgb(45 28 15 / 0.06)") }

  for y in [0.0, yard_size - wall_thickness] {
    placed(pen, Vector(0.0, y), 0.0, () => paint_bricks(pen, yard_size, edit rng))
  }

  for (x, opening) in [(wall_thickness, yard.entrance), (yard_size, yard.gate)] {
    above = (wall_thickness, opening - gate_width / 2.0)
    below = (opening + gate_width / 2.0, yard_size - wall_thickness)
    for (top, bottom) in [above, below] {
      placed(pen, Vector(x, top), pi / 2.0, () => paint_bricks(pen, bottom - top, edit rng))
    }
  }
}

fn paint_bricks(pen: Pen, length: F64, edit rng: Rng) {
  slab(pen, Vector {}, Vector(length, wall_thickness), 0.0, "#48342a")
  count = (length / brick_length).round().to_int_clamped(low: 1)
  size = Vector(length / F64(count) - 3.0, wall_thickness - 4.0)
  for i in 0..count {
    corner = Vector(length * F64(i) / F64(count) + 1.5, 2.0)
    slab(pen, corner, size, 3.0, "hsl({14 + rng.below(12)} 32% {33 + rng.below(10)}%)")
    slab(pen, corner, Vector(size.x, 3.0), 3.0, "rgb(255 225 190 / 0.14)")
  }
}
