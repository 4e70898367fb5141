// The ticket's yards, and the parts to build others from.
import ./layout { Piece }
import ./rig { Wheel }

pub fn lump(wheel: Wheel, x: Int, y: Int) -> Piece { Piece { kind: :lump(wheel), x, y } }
pub fn bowl(x: Int, y: Int, radius: Int) -> Piece { Piece { kind: :bowl(radius), x, y } }

// Rows of pieces along the top of the yard.
pub fn lumps(count: Int) -> List<Piece> { List.filled_by(count, i => lump(:back, 60 + i * 50, 60)) }

pub fn bowls(count: Int) -> List<Piece> {
  List.filled_by(count, i => bowl(60 + i % 14 * 50, 110 + i / 14 * 50, 20))
}
