// The potter's route. It's painted on a canvas above the scene's, and each mark has an outline, so
// that it shows over anything.
import browser
import ./brush { Pen, circle, dashed, disc, placed, polyline, stroke, wheel_color }
import ../level { Level }
import ../rig { Wheel }
import ../route { ride_along, stretches_of }
import ../vector { Vector }
import ../yard { lump_radius }

const forward_color = "#fffaeb"
const backward_color = "#ff6ec7"
const outline_color = "#33221a"

pub fn paint_hint(pen: Pen, level: Level) {
  paint_last_wheel(pen, level)

  stretches = stretches_of(level.route, level.yard)
  for stretch in stretches {
    if stretch.gear == :forward { paint_forward(pen, stretch.points) }
  }

  // A lump shows through, since its tread says whose it is.
  pen.save()
  pen.global_composite_operation = :destination_out
  for lump in level.yard.lumps { disc(pen, lump.center, lump_radius, "black") }
  pen.restore()

  for stretch in stretches {
    if stretch.gear == :backward { paint_backward(pen, stretch.points) }
  }

  for stretch in stretches[1..] { paint_turn(pen, stretch.points[0]) }
}

// Dots show where the route takes the last wheel.
fn paint_last_wheel(pen: Pen, level: Level) {
  wheel: Wheel = if level.yard.rig.has_trailer { :trailer } else { :back }
  track = polyline(ride_along(level.route, level.yard).track(wheel))
  dashed(pen, track, 6.0, forward_color, dash: 0.1)
  dashed(pen, track, 4.4, wheel_color(wheel), dash: 0.1)
}

fn paint_forward(pen: Pen, points: [Vector]) {
  pen.save()
  pen.set_line_dash([10.0, 11.0])
  outlined(pen, polyline(points), 4.0, forward_color)
  pen.restore()
  paint_arrows(pen, points, 63, forward_color)
}

fn paint_backward(pen: Pen, points: [Vector]) {
  outlined(pen, polyline(points), 6.0, backward_color)
  paint_arrows(pen, points, 40, backward_color)
}

fn paint_arrows(pen: Pen, points: [Vector], spacing: Int, color: Str) {
  arrow = Path2D("M-9-10 3 0-9 10")
  for i in 45..points.size - 25 by spacing {
    heading = (points[i] - points[i - 2]).angle()
    placed(pen, points[i], heading, () => outlined(pen, arrow, 4.0, color))
  }
}

// A target, whose middle is where the pointer should stop.
fn paint_turn(pen: Pen, place: Vector) {
  outlined(pen, circle(place, 17.0), 4.5, backward_color)
  outlined(pen, circle(place, 2.5), 5.0, forward_color)
}

fn outlined(pen: Pen, path: Path2D, width: F64, color: Str) {
  stroke(pen, path, width + 4.0, outline_color)
  stroke(pen, path, width, color)
}
