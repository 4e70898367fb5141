// The potter's route. It's painted on a canvas above the scene's, and each mark has an outline, so
// that it shows over anything.
import browser
import ./brush { Pen, add_polyline, circle, dashed, disc, polyline, stroke, wheel_color }
import ../level { Level }
import ../rig { Wheel }
import ../route { ride_along, stretches_of }
import ../vector { Vector }
import ../yard { lump_radius }

const forward_color = "#fffaeb"
const backward_color = "#ff6ec7"
const outline_color = "#33221a"

pub fn paint_hint(pen: Pen, level: Level) {
  paint_last_wheel(pen, level)

  stretches = stretches_of(level.route, level.yard)
  for stretch in stretches {
    if stretch.gear == :forward { paint_forward(pen, stretch.points) }
  }

  // A lump shows through, since its tread says whose it is.
  pen.save()
  pen.global_composite_operation = :destination_out
  for lump in level.yard.lumps { disc(pen, lump.center, lump_radius, "black") }
  pen.restore()

  for stretch in stretches {
    if stretch.gear == :backward { paint_backward(pen, stretch.points) }
  }

  for stretch in stretches[1..] { paint_turn(pen, stretch.points[0]) }
}

// Dots show where the route takes the last wheel.
fn paint_last_wheel(pen: Pen, level: Level) {
  wheel: Wheel = if level.yard.rig.has_trailer { :trailer } else { :back }
  track = polyline(ride_along(level.route, level.yard).track(wheel))
  dashed(pen, track, 6.0, forward_color, dash: 0.1)
  dashed(pen, track, 4.4, wheel_color(wheel), dash: 0.1)
}

fn paint_forward(pen: Pen, points: [Vector]) {
  pen.save()
  pen.set_line_dash([10.0, 11.0])
  outlined(pen, polyline(points), 4.0, forward_color)
  pen.restore()
  outlined(pen, arrows_along(points, 63), 4.0, forward_color)
}

// It's all one path, so that no arrow's outline breaks the line.
fn paint_backward(pen: Pen, points: [Vector]) {
  path = arrows_along(points, 40)
  add_polyline(path, points)
  outlined(pen, path, 6.0, backward_color)
}

fn arrows_along(points: [Vector], spacing: Int) -> Path2D {
  path = Path2D()
  arrow = [Vector(-10.0, -11.0), Vector(3.0, 0.0), Vector(-10.0, 11.0)]
  for i in 45..points.size - 25 by spacing {
    heading = (points[i] - points[i - 2]).angle()
    add_polyline(path, arrow.map(corner => points[i] + corner.turned(heading)))
  }

  path
}

// A target, whose middle is where the pointer should stop.
fn paint_turn(pen: Pen, place: Vector) {
  outlined(pen, circle(place, 17.0), 4.5, backward_color)
  outlined(pen, circle(place, 2.5), 5.0, forward_color)
}

fn outlined(pen: Pen, path: Path2D, width: F64, color: Str) {
  stroke(pen, path, width + 4.0, outline_color)
  stroke(pen, path, width, color)
}
