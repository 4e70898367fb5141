// The few strokes that every picture is made of.
import browser
import math { tau }
import ../rig { Wheel }
import ../vector { Vector }

pub type Pen = CanvasRenderingContext2D

pub const shade = "rgb(45 28 15 / 0.28)"
pub const chalk = "rgb(255 250 235 / 0.9)"

// The light comes from the top left, so a shadow falls this way for each centimeter of height.
pub const shadow_fall = Vector(0.6, 0.8)

// A wheel's color is on its mudguard, its track and its lumps.
pub table wheel_color(wheel: Wheel) -> Literal {
  :front   => "#24508f"
  :back    => "#b5391c"
  :trailer => "#2c7046"
}

// Wipes the canvas, gives it a pixel for each of the screen's, and returns a pen for which it's
// `units` wide.
pub fn fresh_pen(canvas: HTMLCanvasElement, units: F64) -> Pen {
  pen_at_size(canvas, units, (F64(canvas.client_width) * window.device_pixel_ratio).round())
}

pub fn pen_at_size(canvas: HTMLCanvasElement, units: F64, pixels: F64) -> Pen {
  canvas.width = pixels
  canvas.height = pixels
  pen = canvas.get_context("2d") else panic("a canvas has a 2D context")
  pen.scale(pixels / units, pixels / units)
  pen.line_cap = :round
  pen.line_join = :round
  pen
}

// Runs `draw` with the origin moved to `place`, and turned by `angle`.
pub fn placed(pen: Pen, place: Vector, angle: F64, draw: fn()) {
  pen.save()
  pen.translate(place.x, place.y)
  pen.rotate(angle)
  draw()
  pen.restore()
}

pub fn disc(pen: Pen, center: Vector, radius: F64, color: Str) {
  pen.fill_style = color
  pen.fill(circle(center, radius))
}

// A disc that fades out toward its edge. `rgb` is three numbers, such as "255 240 200".
pub fn glow(pen: Pen, center: Vector, radius: F64, rgb: Str, opacity: F64) {
  fade = pen.create_radial_gradient(center.x, center.y, 0, center.x, center.y, radius)
  fade.add_color_stop(0.4, "rgb({rgb} / {opacity})")
  fade.add_color_stop(1, "rgb({rgb} / 0)")
  pen.fill_style = fade
  pen.fill(circle(center, radius))
}

// A rectangle with rounded corners.
pub fn slab(pen: Pen, corner: Vector, size: Vector, radius: F64, color: Str) {
  pen.fill_style = color
  pen.fill(rounded_box(corner, size, radius))
}

pub fn stroke(pen: Pen, path: Path2D, width: F64, color: Str) {
  pen.line_width = width
  pen.stroke_style = color
  pen.stroke(path)
}

pub fn dashed(pen: Pen, path: Path2D, width: F64, color: Str, dash: F64 = 9.0) {
  pen.save()
  pen.set_line_dash([dash, 9.0])
  stroke(pen, path, width, color)
  pen.restore()
}

pub fn circle(center: Vector, radius: F64) -> Path2D {
  path = Path2D()
  path.arc(center.x, center.y, radius, 0, tau)
  path
}

pub fn rounded_box(corner: Vector, size: Vector, radius: F64) -> Path2D {
  path = Path2D()
  path.round_rect(corner.x, corner.y, size.x, size.y, [radius])
  path
}

pub fn polyline(points: [Vector]) -> Path2D {
  path = Path2D()
  add_polyline(path, points)
  path
}

pub fn add_polyline(path: Path2D, points: [Vector]) {
  for i, point in points {
    if i == 0 { path.move_to(point.x, point.y) } else { path.line_to(point.x, point.y) }
  }
}

// A lumpy circle, whose shape depends on where it lies.
pub fn blob(center: Vector, radius: F64, roughness: F64) -> Path2D {
  polyline(List.filled_by(49, i => {
    angle = tau * F64(i) / 48.0
    bumps = (angle * 3.0 + center.x).sin() + (angle * 5.0 + center.y).sin()
    center + Vector.at_angle(angle) * (radius * (1.0 + roughness * bumps))
  }))
}
