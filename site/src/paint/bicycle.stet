// The rig, seen from above. It has no rider, who would hide the wheels.
import browser
import ./brush {
  Pen, circle, disc, placed, polyline, shade, shadow_fall, slab, stroke, wheel_color,
}
import ../rig { Pose, Rig, Wheel }
import ../vector { Vector }

const rubber = "#26211e"
const steel = "#e9e7e0"
const enamel = "#f2b632"
const leather = "#5d3620"

// `bars` is how far the handlebars are turned and `crank` how far the pedals are, in radians.
pub fn paint_rig(pen: Pen, rig: Rig, pose: Pose, bars: F64, crank: F64) {
  heading = pose.frame().angle()
  placed(pen, shadow_fall * 8.0, 0.0, () => paint_shadow(pen, pose, heading + bars))
  if pose.trailer is some(trailer) {
    tow_bar = pose.back - trailer
    placed(pen, trailer, tow_bar.angle(), () => paint_trailer(pen, tow_bar.length()))
  }

  placed(pen, pose.front, heading + bars, () => paint_wheel(pen, :front))
  placed(pen, pose.back, heading, () => paint_frame(pen, rig, crank))
  placed(pen, pose.front, heading + bars, () => paint_handlebars(pen))
}

fn paint_shadow(pen: Pen, pose: Pose, front_heading: F64) {
  tail = pose.trailer else (pose.back - Vector.at_angle(pose.frame().angle()) * 24.0)
  nose = pose.front + Vector.at_angle(front_heading) * 24.0
  stroke(pen, polyline([tail, pose.back, pose.front, nose]), 10.0, shade)
}

fn paint_wheel(pen: Pen, wheel: Wheel) {
  slab(pen, Vector(-29.0, -4.5), Vector(58.0, 9.0), 4.5, rubber)
  slab(pen, Vector(-21.0, -7.0), Vector(40.0, 14.0), 7.0, steel)
  slab(pen, Vector(-19.5, -5.5), Vector(37.0, 11.0), 5.5, wheel_color(wheel))
}

fn paint_frame(pen: Pen, rig: Rig, crank: F64) {
  seats: List<F64> = if rig == :tandem { [34.0, 102.0] } else { [36.0] }
  for seat in seats { paint_pedals(pen, seat + 20.0, crank) }
  paint_wheel(pen, :back)
  paint_tube(pen, [Vector(0.0, -10.0), Vector(36.0, 0.0), Vector(0.0, 10.0)], 2.5, enamel)
  paint_tube(pen, [Vector(34.0, 0.0), Vector(rig.frame_length, 0.0)], 5.5, enamel)
  saddle = Path2D("M-9 -10 C-1 -12 2 -4 15 -3 Q19 0 15 3 C2 4 -1 12 -9 10 Q-15 0 -9 -10")
  pen.fill_style = leather
  for seat in seats { placed(pen, Vector(seat, 0.0), 0.0, () => pen.fill(saddle)) }
  if rig == :tandem {
    placed(pen, Vector(86.0, 0.0), 0.0, () => paint_handlebars(pen))
  }
}

fn paint_pedals(pen: Pen, axle: F64, crank: F64) {
  for side in [-1.0, 1.0] {
    pedal = Vector(axle + side * 11.0 * crank.cos(), side * 14.0)
    paint_tube(
      pen,
      [Vector(axle, 0.0), Vector(axle, side * 7.0), Vector(pedal.x, side * 9.0)],
      1.5,
      steel,
    )
    slab(pen, pedal - Vector(4.0, 5.0), Vector(8.0, 10.0), 2.0, rubber)
  }
}

fn paint_handlebars(pen: Pen) {
  for side in [-1.0, 1.0] {
    grip = Vector(-4.0, side * 23.0)
    paint_tube(
      pen,
      [Vector {}, Vector(3.0, side * 10.0), Vector(1.0, side * 19.0), grip],
      2.8,
      steel,
    )
    paint_tube(pen, [grip, Vector(-14.0, side * 26.0)], 4.5, leather)
  }

  disc(pen, Vector {}, 4.0, rubber)
  disc(pen, Vector {}, 2.8, steel)
}

fn paint_trailer(pen: Pen, length: F64) {
  paint_wheel(pen, :trailer)
  for side in [-10.0, 10.0] {
    paint_tube(pen, [Vector(0.0, side), Vector(58.0, side), Vector(length, 0.0)], 2.0, steel)
  }

  slab(pen, Vector(20.0, -17.0), Vector(38.0, 34.0), 4.0, leather)
  slab(pen, Vector(23.0, -14.0), Vector(32.0, 28.0), 2.0, "#a87b4a")
  for pot in [Vector(32.0, -5.0), Vector(46.0, 5.0)] {
    disc(pen, pot, 7.0, "#7a4326")
    stroke(pen, circle(pot, 6.5), 2.5, "#e9a877")
  }
}

fn paint_tube(pen: Pen, points: [Vector], width: F64, color: Str) {
  path = polyline(points)
  stroke(pen, path, width + 2.0, rubber)
  stroke(pen, path, width, color)
}
