// The ticket's yards, and the parts to build others from.
import ./design { Design }
import ./layout { Layout, Piece }
import ./levels
import ./line { Line }
import ./page_helpers { clean_line, hint_lines }
import ./rig { Wheel }
import ./vector { Vector }

pub fn lump(wheel: Wheel, x: Int, y: Int) -> Piece { Piece { kind: :lump(wheel), x, y } }
pub fn bowl(x: Int, y: Int, radius: Int) -> Piece { Piece { kind: :bowl(radius), x, y } }

// Rows of pieces along the top of the yard.
pub fn lumps(count: Int) -> List<Piece> { List.filled_by(count, i => lump(:back, 60 + i * 50, 60)) }

pub fn bowls(count: Int) -> List<Piece> {
  List.filled_by(count, i => bowl(60 + i % 14 * 50, 110 + i / 14 * 50, 20))
}

pub fn with_piece(design: Design, piece: Piece) -> Design {
  design.with_layout(Layout { ..design.layout, pieces: design.layout.pieces + [piece] })
}

// Gives it a test ride, by drawing from the front wheel through these places.
pub fn drawn(design: Design, places: [(F64, F64)]) -> Design {
  var ride = design.ride()
  var line = Line(ride.pose().front, ride.pose().front)
  for (x, y) in places { line.draw_to(Vector(x, y)) }
  line.lead(edit ride)
  design.with_ride(ride)
}

pub fn corner() -> Design {
  pieces: List<Piece> = [lump(:back, 364, 542), lump(:back, 496, 191)]
  drawn(Design.from_parts("My Corner", Layout { entrance: 620, gate: 140, pieces }, []), clean_line)
}

pub fn delivery() -> Design {
  layout = Layout {
    rig: :bicycle_and_trailer,
    allows_reversing: true,
    entrance: 520,
    gate: 140,
    pieces: [lump(:trailer, 450, 595), lump(:trailer, 440, 201), lump(:front, 595, 457), lump(:front, 368, 187)],
  }

  route = hint_lines(levels.all[10]).flat_map(line => line)
  drawn(Design.from_parts("<b>Zoë’s</b> & 100% #1?", layout, []), route)
}
