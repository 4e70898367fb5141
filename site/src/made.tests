import ./design { Par }
import ./layout { Layout }
import ./link { design_in }
import ./ride_helpers { pedal }
import ./sample_yards { corner, delivery, kept, largest, lump, ridden_for, with_piece }
import ./rig { Rig }
import ./route { ride_along, stretches_of }

fn unmet(design: Design) -> List<Need> {
  needs = Need.all.filter(need => not need.is_met(design, design.ride()))
  expect (Made.of(design) is not none) == needs.is_empty()
  needs
}

test "keeping needs a name, a lump, and a clean ride that finishes" {
  expect unmet(corner()) == []
  expect unmet(Design()) == [:name, :lump, :finished_ride]
  expect unmet(corner().with_name(" \u{a0}\u{3000}")) == [:name]
  expect unmet(corner().with_layout(Layout { ..corner().layout, pieces: [] })) == [:lump]
  expect unmet(with_piece(corner(), lump(:back, 600, 600))) == [:finished_ride]
  expect unmet(with_piece(corner(), lump(:back, 250, 620))) == [:clean_ride]
}

test "a ride of 40.00 m can be kept, and one of 40.02 m can't" {
  expect unmet(ridden_for(4000)) == [] and unmet(ridden_for(4002)) == [:short_ride]
}

test "the usual par is the ride plus a tenth, rounded up" {
  designs = [ridden_for(1000), ridden_for(1002), ridden_for(4000), corner(), delivery()]
  expect designs.filter_map(design => kept(design).level.par_meters) == [11, 12, 44, 11, 18]
}

test "a yard has the par that was typed, whether it's tighter or slacker than the usual one" {
  par: Par = each(10, 11, 12, 41, 99)
  expect kept(corner().with_par(par)).level.par_meters == par
}

test "a ride that's just at par can be kept, and one that's 2 cm over can't" {
  expect unmet(ridden_for(1000).with_par(10)) == []
  expect unmet(ridden_for(1002).with_par(10)) == [:ride_within_par]
  expect unmet(corner().with_par(1)) == [:ride_within_par]
}

test "no par lets a test ride be over 40 m" {
  expect unmet(ridden_for(4002).with_par(99)) == [:short_ride]
}

test "typing the usual par makes the same yard as leaving it blank" {
  expect kept(corner().with_par(11)) == kept(corner())
  expect kept(ridden_for(4000).with_par(44)) == kept(ridden_for(4000))
}

test "a kept yard comes back the same from its link, whatever its par" {
  design = corner()
  for meters in 10..=99 {
    made = kept(design.with_par(Par.of(meters)))
    opened = kept(design_in(fragment_for(made.design)) else panic("the link is whole"))
    expect opened == made and opened.level.par_meters == meters
  }
}

test "steps beyond the gate don't make another yard" {
  padded = Design.from_parts(corner().name, corner().layout, corner().notches + [7])
  expect kept(padded) == kept(corner()) and kept(corner()).design == corner()
}

test "the largest yard's link leaves over 2,000 of its 8,000 characters for the page's address" {
  made = kept(largest().with_par(each(none, some(99))))
  expect made.design.notches.size == 2001 and made.design.layout.pieces.size == 32
  expect fragment_for(made.design).size < 6000
}

test "a hint has a backward stretch just where its maker reversed" {
  (design, turns) = each((corner(), 0), (delivery(), 2))
  level = kept(design).level
  expect stretches_of(level.route, level.yard).map(stretch => stretch.gear == :backward)
    == List.filled_by(turns + 1, i => i == 1)
}

type Degrees = Int where -59 <= it <= 59

test "drawing through all of a hint's points repeats any ride" (
  rig: Rig,
  moves: List<(Bool, Degrees)>,
) {
  var ride = Ride(Layout { rig, allows_reversing: true }.yard())
  for _ in 0..100 { ride.roll(0.0) }
  for (is_backward, bars) in moves {
    pedal(edit ride, bars.abs() % 16 + 1, degrees: F64(bars + 180 * Int(is_backward)))
  }

  expect ride_along(route_of(ride), ride.yard).headings[..ride.headings.size] == ride.headings
}

test "drawing through all of a hint's points wins its yard" {
  made = kept(each(corner(), delivery(), largest()))
  expect ride_along(made.level.route, made.level.yard) == made.ride
}
