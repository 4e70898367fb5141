// A fired tile. It's measured as the yard is, so each track is just where it was ridden.
import browser
import math { tau }
import random { Rng }
import ./brush {
  Pen, add_polyline, circle, disc, glow, placed, polyline, rounded_box, shadow_fall, stroke,
  wheel_color,
}
import ./ground { anywhere }
import ./tread { tread_along }
import ../level { Level }
import ../rig { Wheel }
import ../tile { Finish, Tile }
import ../vector { Vector }
import ../yard { Bowl, yard_size }

// The colors of the tile's face, of the grooves that are pressed into it, of the back wheel's tread
// and the ornaments, and of the other treads.
data Glaze { face: Text, groove: Text, accent: Text, tread: Text }

fn glaze_for(finish: Finish, hue: Int) -> Glaze {
  match finish {
    :terracotta => Glaze { face: "#c06c42", groove: "#86401f", accent: "#f0b98c", tread: "#d98d5f" }
    :glazed => Glaze {
      face: "oklch(0.72 0.06 {hue})",
      groove: "oklch(0.4 0.07 {hue})",
      accent: "#fffaf0",
      tread: "oklch(0.84 0.06 {hue})",
    }
    :gilded => Glaze {
      face: "oklch(0.41 0.075 {hue})",
      groove: "oklch(0.24 0.04 {hue})",
      accent: "#f5c451",
      tread: "#f6f0e0",
    }
  }
}

pub fn paint_tile(pen: Pen, tile: Tile, level: Level) {
  var rng = random.new(tile.centimeters)
  glaze = glaze_for(tile.finish(), level.glaze_hue)
  pen.clip(inset_square(0.0))
  paint_face(pen, glaze, edit rng)
  if tile.finish() != :terracotta { paint_crackle(pen, edit rng) }
  paint_border(pen, glaze)
  paint_frame_lines(pen, tile, glaze)
  for bowl in level.yard.bowls { paint_rosette(pen, bowl, glaze) }
  for lump in level.yard.lumps {
    disc(pen, lump.center, 24.0, wheel_color(lump.wheel))
    impress(pen, circle(lump.center, 24.0), 3.0, glaze.accent)
  }

  // All the grooves come first, so that none hides another's tread.
  for wheel in Wheel.all {
    impress(pen, polyline(tile.track(wheel)), 22.0, glaze.groove)
  }

  for wheel in Wheel.all { paint_tread(pen, tile.track(wheel), wheel, glaze) }
  paint_light(pen, if tile.finish() == :terracotta { 0.06 } else { 0.2 })
}

fn inset_square(inset: F64) -> Path2D {
  side = yard_size - 2.0 * inset
  rounded_box(Vector(inset, inset), Vector(side, side), max(26.0 - inset, 6.0))
}

// A groove is in shadow along the side that's nearer the light, and lit along the other.
fn impress(pen: Pen, path: Path2D, width: F64, color: Str) {
  depth = shadow_fall * (1.0 + width / 10.0)
  placed(pen, depth, 0.0, () => stroke(pen, path, width, "rgb(255 245 225 / 0.35)"))
  placed(pen, -depth, 0.0, () => stroke(pen, path, width, "rgb(20 8 0 / 0.45)"))
  stroke(pen, path, width, color)
}

fn paint_face(pen: Pen, glaze: Glaze, edit rng: Rng) {
  pen.fill_style = glaze.face
  pen.fill_rect(0, 0, yard_size, yard_size)
  for _ in 0..18 {
    glow(pen, anywhere(edit rng), 60.0 + rng.float() * 140.0, "0 0 0", 0.06)
    glow(pen, anywhere(edit rng), 60.0 + rng.float() * 140.0, "255 250 230", 0.04)
  }

  for _ in 0..260 {
    disc(pen, anywhere(edit rng), 0.6 + rng.float() * 1.4, "rgb(40 20 5 / 0.22)")
  }
}

// Glaze cracks into a net of fine lines as it cools. This is a grid with its corners shaken.
fn paint_crackle(pen: Pen, edit rng: Rng) {
  across = 20
  cell = yard_size / F64(across - 2)
  corners = List.filled_by(across * across, i => {
    Vector(F64(i % across) - rng.float(), F64(i / across) - rng.float()) * cell
  })

  net = Path2D()
  for i in across..corners.size {
    if rng.chance(0.8) { add_polyline(net, [corners[i - across], corners[i]]) }
    if i % across > 0 and rng.chance(0.8) { add_polyline(net, [corners[i - 1], corners[i]]) }
  }

  stroke(pen, net, 1.0, "rgb(0 0 0 / 0.12)")
}

fn paint_border(pen: Pen, glaze: Glaze) {
  impress(pen, inset_square(20.0), 3.0, glaze.accent)
  pen.save()
  pen.set_line_dash([0.1, 15.9])
  impress(pen, inset_square(33.0), 5.0, glaze.groove)
  pen.restore()
}

// A fine line joins the wheels every so often. Each one just touches the back track, which is what
// it means for that wheel never to slide.
fn paint_frame_lines(pen: Pen, tile: Tile, glaze: Glaze) {
  frames = Path2D()
  for i in 0..tile.front.size by 2 { add_polyline(frames, [tile.front[i], tile.back[i]]) }
  pen.global_alpha = 0.5
  stroke(pen, frames, 1.3, glaze.accent)
  pen.global_alpha = 1
}

// A flower is stamped wherever a bowl stood.
fn paint_rosette(pen: Pen, bowl: Bowl, glaze: Glaze) {
  count = (bowl.radius / 3.5).round().to_int_clamped(low: 6)
  petals = Path2D()
  for i in 0..count {
    angle = tau * F64(i) / F64(count)
    way = Vector.at_angle(angle) * bowl.radius
    add_polyline(petals, [bowl.center + way * 0.5, bowl.center + way * 0.9])
  }

  impress(pen, petals, 4.0 + bowl.radius / 10.0, glaze.groove)
  impress(pen, circle(bowl.center, bowl.radius * 0.16), 3.5, glaze.accent)
}

// A tread is pressed larger than life. On a thumbnail it would still blur, so there it's a line.
fn paint_tread(pen: Pen, track: [Vector], wheel: Wheel, glaze: Glaze) {
  color = if wheel == :back { glaze.accent } else { glaze.tread }
  if pen.canvas.width < 160 {
    stroke(pen, polyline(track), 11.0, color)
    return
  }

  enlargement = 1.5
  tread = tread_along(track.map(place => place / enlargement), wheel)
  pen.save()
  pen.scale(enlargement, enlargement)
  stroke(pen, tread, 3.8, glaze.groove)
  stroke(pen, tread, 2.2, color)
  pen.restore()
}

// The sheen across the face, and the tile's rounded edge.
fn paint_light(pen: Pen, gloss: F64) {
  sheen = pen.create_linear_gradient(0, 0, yard_size, yard_size)
  for (at, strength) in [(0.0, 1.0), (0.2, 0.2), (0.28, 0.6), (0.45, 0.0)] {
    sheen.add_color_stop(at, "rgb(255 255 255 / {gloss * strength})")
  }

  pen.fill_style = sheen
  pen.fill_rect(0, 0, yard_size, yard_size)
  edge = inset_square(-7.0)
  placed(pen, Vector(6.0, 6.0), 0.0, () => stroke(pen, edge, 16.0, "rgb(255 250 235 / 0.3)"))
  placed(pen, Vector(-6.0, -6.0), 0.0, () => stroke(pen, edge, 18.0, "rgb(0 0 0 / 0.35)"))
}
