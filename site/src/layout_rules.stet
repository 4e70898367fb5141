// The limits on a made yard, as README.md gives them, for the claims to use. Like rules.stet, this
// has its own numbers. It asks the game only where the wheels start.
import ./layout { Layout, Piece }
import ./rig { Pose, Rig, Wheel }
import ./rules { has_wheel, touches_bowl, touches_lump }
import ./vector { Vector }
import ./yard { Bowl, Lump }

spec fn radius_of(piece: Piece) -> Int {
  if piece.kind is :bowl(radius) { radius } else { 20 }
}

spec fn is_clear_of_edge(middle: Int, radius: Int) -> Bool {
  middle - radius >= 36 and 800 - (middle + radius) >= 36
}

spec fn is_touched(piece: Piece, wheel: Wheel, pose: Pose) -> Bool {
  center = Vector { x: F64(piece.x), y: F64(piece.y) }
  match piece.kind {
    :lump(owner) => touches_lump(wheel, pose, Lump { center, wheel: owner })
    :bowl(radius) => touches_bowl(wheel, pose, Bowl { center, radius: F64(radius) })
  }
}

// The limits on one piece, whatever the others are.
pub spec fn fits(piece: Piece, rig: Rig, start: Pose) -> Bool {
  20 <= radius_of(piece) <= 60
    and (if piece.kind is :lump(wheel) { has_wheel(rig, wheel) })
    and is_clear_of_edge(piece.x, radius_of(piece))
    and is_clear_of_edge(piece.y, radius_of(piece))
    and every wheel: Wheel { not is_touched(piece, wheel, start) }
}

spec fn are_separate(one: Piece, other: Piece) -> Bool {
  reach = radius_of(one) + radius_of(other)
  (one.x - other.x) * (one.x - other.x) + (one.y - other.y) * (one.y - other.y) >= reach * reach
}

pub spec fn is_lawful(layout: Layout) -> Bool {
  100 <= layout.entrance <= 700
    and 100 <= layout.gate <= 700
    and layout.pieces.count(piece => piece.kind is :lump(_)) <= 12
    and layout.pieces.count(piece => piece.kind is :bowl(_)) <= 20
    and every i, piece in layout.pieces {
      fits(piece, layout.rig, layout.yard().start())
        and every earlier in layout.pieces[..i] { are_separate(piece, earlier) }
    }
}
