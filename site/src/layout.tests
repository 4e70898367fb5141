import ./sample_yards { bowl, bowls, lump, lumps }

fn fault_of(pieces: List<Piece>, rig: Rig = :bicycle) -> Fault? { Layout { rig, pieces }.fault() }

test "a piece lies 36 cm or more from each edge" {
  for (x, y) in [(56, 100), (744, 100), (100, 56), (100, 744)] {
    expect fault_of([lump(:back, x, y)]) is none
  }

  for (x, y) in [(55, 100), (745, 100), (100, 55), (100, 745), (Int.max_value(), Int.min_value())] {
    expect fault_of([lump(:back, x, y)]) == :near_edge
  }

  expect fault_of([bowl(96, 704, 60)]) is none and fault_of([bowl(96, 705, 60)]) == :near_edge
}

test "no wheel starts over a lump or hitting a bowl" {
  expect fault_of([lump(:back, 177, 400)]) is none
  expect fault_of([lump(:back, 176, 400)]) == :under_wheel(:front)
  expect fault_of([lump(:front, 66, 400)]) == :under_wheel(:back)
  expect fault_of([bowl(180, 400, 20)]) is none
  expect fault_of([bowl(179, 400, 20)]) == :under_wheel(:front)
  expect fault_of([bowl(230, 400, 20)], rig: :tandem) == :under_wheel(:front)
  expect fault_of([bowl(69, 400, 20)], rig: :bicycle_and_trailer) == :under_wheel(:trailer)
}

test "pieces may touch, but not overlap" {
  expect fault_of([bowl(300, 200, 30), lump(:back, 350, 200)]) is none
  expect fault_of([bowl(300, 200, 30), lump(:back, 330, 240)]) is none
  expect fault_of([bowl(300, 200, 30), lump(:back, 600, 600), lump(:back, 349, 200)]) == :overlap
}

test "there are up to 12 lumps and 20 bowls" {
  expect fault_of(lumps(12) + bowls(20)) is none
  expect fault_of(lumps(13)) == :too_many_lumps and fault_of(bowls(21)) == :too_many_bowls
}

test "a bowl's radius is 20 to 60 cm" {
  expect [19, 20, 60, 61].map(radius => fault_of([bowl(600, 600, radius)]) == :bad_radius)
    == [true, false, false, true]
}

test "only a rig with a trailer may have a lump for one" {
  expect Rig.all.map(rig => fault_of([lump(:trailer, 600, 600)], rig: rig) == :no_trailer)
    == [true, true, false]
}

test "the entrance and the gate are 100 to 700 cm down" {
  (down, is_refused) = each((99, true), (100, false), (700, false), (701, true))
  expect (Layout { entrance: down }.fault() == :bad_opening) == is_refused
  expect (Layout { gate: down }.fault() == :bad_opening) == is_refused
}
