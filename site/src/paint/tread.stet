// Each tire has its own tread, so that tracks and lumps can be told apart without their colors.
import browser
import ./brush { add_polyline }
import ../rig { Wheel }
import ../vector { Vector }

// A tread's pattern repeats after this many centimeters.
const pitch = 9.0

// One repeat of the pattern, for a wheel that's rolling to the right. The front has chevrons, the
// back has bars, and the trailer has a zigzag.
fn pattern(wheel: Wheel) -> List<Vector> {
  match wheel {
    :front => [Vector(-2.2, -4.6), Vector(2.2, 0.0), Vector(-2.2, 4.6)]
    :back => [Vector(-0.7, -4.6), Vector(-0.7, 4.6), Vector(0.7, 4.6), Vector(0.7, -4.6)]
    :trailer => [Vector(-4.5, -3.6), Vector(0.0, 3.6), Vector(4.5, -3.6)]
  }
}

// The print that a wheel leaves along a track, as lines to stroke.
pub fn tread_along(track: [Vector], wheel: Wheel) -> Path2D {
  path = Path2D()
  shape = pattern(wheel)
  var next = pitch / 2.0
  for i in 1..track.size {
    move = track[i] - track[i - 1]
    while next < move.length() {
      center = track[i - 1] + move * (next / move.length())
      add_polyline(path, shape.map(point => center + point.turned(move.angle())))
      next += pitch
    }

    next -= move.length()
  }

  path
}
