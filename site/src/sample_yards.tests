// Made yards for tests, and the parts to build others from.
import math { pi }
import ./design { Design }
import ./layout { Layout, Piece }
import ./levels
import ./line { Line }
import ./made { Made }
import ./page_helpers { clean_line, hint_lines }
import ./rig { Wheel }
import ./shelf { Shelf }
import ./vector { Vector }

pub fn lump(wheel: Wheel, x: Int, y: Int) -> Piece { Piece { kind: :lump(wheel), x, y } }
pub fn bowl(x: Int, y: Int, radius: Int) -> Piece { Piece { kind: :bowl(radius), x, y } }

// Rows of pieces along the top of the yard.
pub fn lumps(count: Int) -> List<Piece> { List.filled_by(count, i => lump(:back, 60 + i * 50, 60)) }

pub fn bowls(count: Int) -> List<Piece> {
  List.filled_by(count, i => bowl(60 + i % 14 * 50, 110 + i / 14 * 50, 20))
}

pub fn with_piece(design: Design, piece: Piece) -> Design {
  design.with_layout(Layout { ..design.layout, pieces: design.layout.pieces + [piece] })
}

// Gives it a test ride, by drawing from the front wheel through these places.
pub fn drawn(design: Design, places: [(F64, F64)]) -> Design {
  var ride = design.ride()
  var line = Line(ride.pose().front, ride.pose().front)
  for (x, y) in places { line.draw_to(Vector(x, y)) }
  line.lead(edit ride)
  design.with_ride(ride)
}

pub fn kept(design: Design) -> Made { Made.of(design) else panic("it's fit to keep") }

pub fn corner() -> Design {
  pieces: List<Piece> = [lump(:back, 364, 542), lump(:back, 496, 191)]
  drawn(Design.from_parts("My Corner", Layout { entrance: 620, gate: 140, pieces }, []), clean_line)
}

pub fn delivery() -> Design {
  layout = Layout {
    rig: :bicycle_and_trailer,
    allows_reversing: true,
    entrance: 520,
    gate: 140,
    pieces: [
      lump(:trailer, 450, 595), lump(:trailer, 440, 201), lump(:front, 595, 457),
      lump(:front, 368, 187),
    ],
  }

  route = hint_lines(levels.all[10]).flat_map(line => line)
  drawn(Design.from_parts("<b>Zoë’s</b> & 100% #1?", layout, []), route)
}

// A yard whose ride weaves to and fro along the middle, and finishes after exactly this far.
pub fn ridden_for(centimeters: Int) -> Design {
  layout = Layout { allows_reversing: true, pieces: [lump(:front, 740, 400)] }
  design = Design.from_parts("To and Fro", layout, [])

  // A straight ride takes 304 steps. A weave that's wide enough adds an odd one or two.
  for sway in 0..100 {
    var ride = design.ride(), pairs = (centimeters / 2 - 305) / 2
    for _ in 0..100 { ride.roll(0.0) }
    while pairs > 0 {
      for heading in [pi, 0.0] {
        for _ in 0..min(pairs, 80) { ride.roll(heading) }
      }

      pairs -= 80
    }

    for i in 0..300 {
      ride.roll(ride.yard.heading_for(F64(sway) / 50.0 * (F64(i) / 5.0).cos()))
    }

    if ride.centimeters() == centimeters { return design.with_ride(ride) }
  }

  panic("some weave has that length")
}

// It has all that the limits allow. Its ride winds around a circle, and the back wheel's lumps are
// on the smaller one inside.
pub fn largest() -> Design {
  empty = Design.from_parts("🚲".repeat(30), Layout { entrance: 700, gate: 700 }, [])
  var ride = empty.ride()
  for _ in 0..120 { ride.roll(0.0) }
  for i in 0..1696 {
    ride.roll(ride.yard.heading_for(-6.0 * pi * F64(i) / 1696.0))
  }

  ride.roll(ride.yard.heading_for(0.1))
  for _ in 0..200 { ride.roll(0.0) }

  circle = List.filled_by(12, i => {
    Vector { x, y } = ride.poses[600 + i * 47].back
    lump(:back, x.to_int_clamped(), y.to_int_clamped())
  })

  empty.with_ride(ride).with_layout(Layout { ..empty.layout, pieces: circle + bowls(20) })
}

pub fn full_shelf() -> Shelf {
  var shelf = Shelf()
  design = corner()
  for number in 1..=24 { shelf.add(kept(design.with_name("Corner {number}"))) }
  shelf
}
