import test_tabs { open_tab }
import ./sample_yards { bowl, corner, delivery, lump, with_piece }
import ./workshop_helpers { everything_saved, shelved }

test "a design comes back from its link" {
  design = each(corner(), delivery(), with_piece(Design(), bowl(600, 600, 20)))
  expect design_in(fragment_for(design)) == design
}

test "any par comes back from a link" {
  design = Design().with_par(Par.of(each(1..=99)))
  expect design.par is not none and design_in(fragment_for(design)) == design
}

test "any name comes back from a link" (name: Text) {
  design = Design().with_name(name) catch _ { return }
  expect design_in(fragment_for(design)) == design
}

test "the format stays as it is" {
  pieces: List<Piece> = [lump(:trailer, 450, 595), bowl(600, 380, 30)]
  layout = Layout {
    rig: :bicycle_and_trailer,
    allows_reversing: true,
    entrance: 520,
    gate: 140,
    pieces,
  }

  expect design_in("yard=AAEAAgABAggAjAACAAIBwgJTAB4CWAF8AAIAAP__Wm_Dq1Mq1eU")
    == Design.from_parts("Zoë", layout, [0, 65535])
  expect design_in("yard=AAIAFAACAAECCACMAAIAAgHCAlMAHgJYAXwAAgAA__9ab8OrCFPyRg")
    == Design.from_parts("Zoë", layout, [0, 65535], par: 20)
}

test "a link is refused wherever it's cut short, or has a character changed" {
  set_time_limit(2m)
  fragment = fragment_for(corner().with_par(each(none, some(20))))
  for at in 0..fragment.size {
    other = if fragment[at] == 'A' { "B" } else { "A" }
    expect design_in(fragment[..at]) is none
    expect design_in("{fragment[..at]}{other}{fragment[at + 1..]}") is none
  }
}

test "a well-formed link with a bowl of radius 61 is refused" {
  var bytes = bytes_of(with_piece(corner(), bowl(600, 600, 59)))
  expect bytes[25] == 59
  bytes[25] = 60
  expect design_in(sealed(bytes)) == with_piece(corner(), bowl(600, 600, 60))
  bytes[25] = 61
  expect design_in(sealed(bytes)) is none
}

test "a well-formed link with a par of 0 or 100, or of an unknown version, is refused" {
  var bytes = bytes_of(corner().with_par(99))
  expect bytes[..4] == [0, 2, 0, 99]
  (at, byte) = each((3, 0), (3, 100), (2, 1), (1, 3))
  bytes[at] = u8(byte)
  expect design_in(sealed(bytes)) is none
}

test "the page gives a par of 100 the message for a bad link, and changes nothing" with test_tabs {
  var bytes = bytes_of(corner().with_par(99))
  tab = open_tab("/#{sealed(bytes)}")
  before = everything_saved(tab)
  bytes[3] = 100
  tab.visit("/#{sealed(bytes)}")
  expect tab.is_visible("This link can’t be opened") and shelved(tab) == ["My Corner"]
  expect everything_saved(tab) == before
}

test "a well-formed link is read without a panic, whatever its numbers" (
  par: Par?,
  changes: List<(u8, u8)>,
) {
  var bytes = bytes_of(with_piece(corner(), bowl(600, 600, 60)).with_par(par))
  for (at, byte) in changes {
    bytes[at % 40] = byte
    if design_in(sealed(bytes)) is some(design) { expect bytes_of(design) == bytes }
  }
}

expect design_in("yard=nonsense") is none and design_in("yard=é!") is none
