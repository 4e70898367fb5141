// What a player lays out in the workshop, in whole centimeters, and the limits on it.
import json { Json }
import ./fault { Fault }
import ./layout_rules { is_lawful }
import ./rig { Rig, Wheel }
import ./rules
import ./vector { Vector }
import ./yard { Bowl, Lump, Yard }

pub const max_lumps = 12
pub const max_bowls = 20
pub const min_radius = 20
pub const max_radius = 60
pub const min_opening = 100
pub const max_opening = 700

// A piece lies wholly between these, both across and down.
pub const near_edge = 36
const far_edge = 764

pub type Kind = lump(Wheel) | bowl(radius: Int)
pub Kind is Json

pub data Piece { kind: Kind, x: Int, y: Int }
pub Piece is Json

pub fn Piece.center(self) -> Vector { Vector(F64(@x), F64(@y)) }

pub fn Piece.radius(self) -> Int {
  match @kind {
    :lump(_) => 20
    :bowl(radius) => radius
  }
}

pub fn Piece.as_lump(self) -> Lump? {
  :lump(wheel) = @kind else return none
  Lump { center: @center(), wheel }
}

pub fn Piece.as_bowl(self) -> Bowl? {
  :bowl(radius) = @kind else return none
  Bowl { center: @center(), radius: F64(radius) }
}

// The proofs about a kept yard need to know that `Layout.fault` returns. These loose bounds show
// that its sums can't overflow.
spec fn is_small(piece: Piece) -> Bool {
  0 <= piece.x <= 800 and 0 <= piece.y <= 800 and 0 <= piece.radius() <= 60
}

// Two pieces may touch.
fn Piece.overlaps(self, other: Piece) -> Bool {
  proved require is_small(self), is_small(other)
  claim never panics

  (across, down, reach) = (@x - other.x, @y - other.y, @radius() + other.radius())
  across * across + down * down < reach * reach
}

// This may break the limits. A Design holds one that doesn't.
pub data Layout {
  rig: Rig = :bicycle,
  allows_reversing: Bool = false,
  entrance: Int = 400,
  gate: Int = 400,
  pieces: List<Piece> = [],
}

pub Layout is Json

pub fn Layout.yard(self) -> Yard {
  require min_opening <= @entrance <= max_opening, min_opening <= @gate <= max_opening

  Yard {
    rig: @rig,
    allows_reversing: @allows_reversing,
    entrance: F64(@entrance),
    gate: F64(@gate),
    bowls: @pieces.filter_map(piece => piece.as_bowl()),
    lumps: @pieces.filter_map(piece => piece.as_lump()),
    rounds_headings: true,
    // A puddle would be taken for a piece.
    has_puddles: false,
  }
}

pub fn Layout.lump_count(self) -> Int { @pieces.count(piece => piece.kind is :lump(_)) }
pub fn Layout.bowl_count(self) -> Int { @pieces.count(piece => piece.kind is :bowl(_)) }

pub fn Layout.fault(self) -> Fault? {
  claim never panics
  claim (result is none) == is_lawful(self)

  if not (min_opening <= @entrance <= max_opening and min_opening <= @gate <= max_opening) {
    return :bad_opening
  }

  if @lump_count() > max_lumps { return :too_many_lumps }
  if @bowl_count() > max_bowls { return :too_many_bowls }
  yard = @yard()
  for i, piece in @pieces {
    invariant every earlier in @pieces[..i] { layout_rules.fits(earlier, @rig, yard.start()) }
    invariant every earlier in @pieces[..i] { is_small(earlier) }

    if piece.fault_in(yard) is some(fault) { return fault }
    if @pieces[..i].any(earlier => piece.overlaps(earlier)) { return :overlap }
  }

  none
}

fn Piece.fault_in(self, yard: Yard) -> Fault? {
  claim never panics
  claim if result is none { is_small(self) }
  claim (result is none) == layout_rules.fits(self, yard.rig, yard.start())

  radius = @radius()
  if not (min_radius <= radius <= max_radius) { return :bad_radius }
  if @kind is :lump(:trailer) and not yard.rig.has_trailer { return :no_trailer }

  (low, high) = (near_edge + radius, far_edge - radius)
  if not (low <= @x <= high and low <= @y <= high) { return :near_edge }

  start = yard.start()
  for wheel in Wheel.all {
    if @as_lump() is some(lump) and lump.is_under(wheel, start) { return :under_wheel(wheel) }
    if @as_bowl() is some(bowl) and bowl.is_hit_by(wheel, start) { return :under_wheel(wheel) }
  }

  none
}

// A ride's own claims about bowls begin with its first step. This covers where it starts.
pub proof fn starts_clear(layout: Layout) {
  require is_lawful(layout)
  claim rules.misses_bowls(layout.yard(), layout.yard().start())
  claim every lump in layout.yard().lumps {
    every wheel: Wheel { not rules.touches_lump(wheel, layout.yard().start(), lump) }
  }
}
