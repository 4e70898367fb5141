import ./ride_helpers { pedal }
import ./sample_yards { bowl, corner, drawn, lump, with_piece }
import ./page_helpers { clean_line }
import ./rig { Rig }

test "a bowl stops the test ride, and moving it away brings back the rest" {
  blocked = with_piece(corner(), bowl(416, 380, 30))
  expect blocked.ride().status is :stopped(:hit_bowl(:front, _))
  expect 410 < blocked.ride().centimeters() <= 420

  moved = with_piece(corner(), bowl(600, 380, 30)).layout
  ride = blocked.with_layout(moved).ride()
  expect ride.status == :finished and ride.poses == corner().ride().poses
}

test "the test ride is judged again for a new lump or gate" {
  expect with_piece(corner(), lump(:back, 600, 600)).ride().status == :stopped(:gate_shut)
  moved = corner().with_layout(Layout { ..corner().layout, gate: 400 })
  expect moved.ride().status == :stopped(:hit_wall(:front))
  expect moved.with_layout(corner().layout) == corner()
}

test "a ride into the wall finishes once the gate is moved there" {
  design = drawn(Design().with_layout(Layout { entrance: 620 }), clean_line)
  expect design.with_layout(corner().layout).ride().status == :finished
}

test "a new rig or entrance clears the test ride" {
  for layout in [
    Layout { ..corner().layout, rig: :tandem },
    Layout { ..corner().layout, entrance: 621 },
  ] {
    expect corner().with_layout(layout).ride() == Ride(layout.yard())
  }
}

test "a name has up to 30 characters, however many bytes they take" {
  expect Design().with_name("🚲".repeat(30)).name.size == 120
  expect Design().with_name("a".repeat(31)) fails Fault.long_name
}

test "a par is typed as whole meters from 1 to 99, or left blank" {
  for meters in 1..=99 { expect par_in("{meters}") == Par.of(meters) }
  expect par_in(" 20 ") == 20 and par_in("") is none and par_in("  ") is none
  for typed in ["0", "100", "-5", "12.5", "12,5", "1e1", "ten", "-", "2 0", "9".repeat(30)] {
    expect par_in(typed) fails Fault.bad_par
  }
}

test "riding and other edits leave the par as it was, even if it's shorter than the ride" {
  design = corner().with_par(5)
  expect design.ride() == corner().ride() and design.with_par(none) == corner()
  for edited in [
    design.with_name("Ours"),
    with_piece(design, bowl(416, 380, 30)),
    drawn(design.with_layout(Layout { ..design.layout, rig: :tandem }), clean_line),
  ] {
    expect edited.par == 5
  }
}

type Degrees = Int where -70 <= it <= 70

test "any test ride comes back exactly from its save" (rig: Rig, moves: List<(Bool, Degrees)>) {
  design = Design().with_layout(Layout { rig, allows_reversing: true })
  var ride = design.ride()
  for _ in 0..100 { ride.roll(0.0) }
  for (is_backward, bars) in moves {
    pedal(edit ride, 15, degrees: F64(bars + 180 * Int(is_backward)))
  }

  expect json.decode<Design>(json.encode(design.with_ride(ride))).ride() == ride
}

test "a save can't break the limits" {
  saved = json.encode(with_piece(corner(), bowl(600, 600, 60)))
  expect json.try_decode<Design>(saved) is not none
  expect json.try_decode<Design>(saved.replace(`"bowl":60`, `"bowl":61`)) is none
}

test "a save keeps its par, and can't have one outside 1 to 99" {
  saved = json.encode(corner().with_par(99))
  expect json.try_decode<Design>(saved) == corner().with_par(99)
  for par in ["0", "100", "12.5"] {
    expect json.try_decode<Design>(saved.replace(`"par":99`, `"par":` + par)) is none
  }
}
