import test_tabs { BrowserTab, css, wait }
import ./design { Design }
import ./layout { Layout }
import ./sample_yards { bowl, bowls, corner, lump, lumps, with_piece }
import ./workshop_helpers { open_workshop, set, toast, work_in }
import ./page_helpers { distance, draw, hold, point_at, slide_to, touch }

with test_tabs

fn pieces_in(tab: BrowserTab) -> List<Piece> { work_in(tab).layout.pieces }

// Here a pixel is a centimeter.
fn open_large(work: Design) -> BrowserTab {
  tab = open_workshop(work)
  tab.resize(1400, 904)
  tab
}

test "a mouse lays, moves and removes pieces, and each of those is one step" {
  tab = open_large(Design())
  tab.click("Lump")
  tab.type("Wheel", "front wheel")
  draw(tab, [(364.0, 542.0)])
  tab.click("Bowl")
  set(tab, "Radius", 45)
  draw(tab, [(200.0, 200.0), (300.0, 200.0)])
  laid: List<Piece> = [lump(:front, 364, 542), bowl(300, 200, 45)]
  expect pieces_in(tab) == laid and tab.texts(css(".chosen")) == ["300, 200"]

  tab.click("Move")
  draw(tab, [(400.0, 542.0), (336.0, 200.0), (636.0, 100.0)])
  expect pieces_in(tab) == [lump(:front, 600, 100), laid[1]]
  tab.click("Remove piece")
  expect pieces_in(tab) == [laid[1]] and tab.is_disabled("Remove piece")
  for _ in 0..2 { tab.click("Undo") }
  expect pieces_in(tab) == laid and distance(tab) == "0.0 m"
}

test "moving a bowl off the tracks brings back the ride, even after a reload or a futile pedal" {
  tab = open_large(corner())
  tab.click("Bowl")
  draw(tab, [(416.0, 380.0)])
  expect distance(tab) == "4.2 m"
  tab.reload()
  tab.click("Make a yard")
  tab.press("up")
  tab.click("Move")
  draw(tab, [(416.0, 380.0), (600.0, 380.0)])
  expect distance(tab) == "9.9 m" and work_in(tab) == with_piece(corner(), bowl(600, 380, 30))
}

test "riding on from a stop gives up the rest of the old ride, until that's undone" {
  tab = open_large(with_piece(corner(), bowl(416, 380, 30)))
  tab.press("backspace")
  tab.click("Move")
  draw(tab, [(416.0, 380.0), (600.0, 380.0)])
  expect distance(tab) == "4.1 m"
  for _ in 0..2 { tab.click("Undo") }
  draw(tab, [(416.0, 380.0), (600.0, 380.0)])
  expect distance(tab) == "9.9 m"
}

test "a piece that's put down where it can't go is refused, with the reason" {
  work = with_piece(with_piece(Design(), bowl(300, 200, 30)), lump(:back, 600, 600))
  tab = open_large(work)
  tab.click("Lump")
  for (x, y, reason) in [
    (55.0, 100.0, "All of a piece has to be 36 cm or more from the yard’s edge."),
    (176.0, 400.0, "The front wheel would start on a piece."),
    (349.0, 200.0, "One piece can’t overlap another."),
  ] {
    draw(tab, [(x, y)])
    expect toast(tab) == reason
    draw(tab, [(600.0, 600.0), (x, y)])
    expect toast(tab) == reason and work_in(tab) == work and tab.is_disabled("Undo")
    draw(tab, [(x + 1.0, y)])
    expect toast(tab) == "" and pieces_in(tab).size == 3
    tab.click("Undo")
  }
}

test "a 13th lump, a 21st bowl, and a rig that the pieces don't suit are refused" {
  pieces = lumps(11) + [lump(:trailer, 600, 600)] + bowls(20)
  work = Design().with_layout(Layout { rig: :bicycle_and_trailer, pieces })
  tab = open_large(work)
  for (button, limit) in [("Lump", "12 lumps"), ("Bowl", "20 bowls")] {
    tab.click(button)
    draw(tab, [(400.0, 600.0)])
    expect toast(tab) == "A yard can have up to {limit}."
  }

  tab.click("Bicycle")
  expect toast(tab) == "A lump that’s marked for the trailer needs a rig that has one."
  expect work_in(tab) == work and tab.attribute("Trailer", "aria-pressed") == "true"

  other = open_large(with_piece(Design(), bowl(230, 400, 20)))
  other.click("Tandem")
  expect toast(other) == "The front wheel would start on a piece."
}

test "a second finger is ignored, and a touch that's interrupted lays nothing" {
  tab = open_workshop(Design())
  tab.resize(390, 800)
  tab.click("Lump")
  touch(tab, 300.0, 300.0)
  touch(tab, 600.0, 600.0, finger: 2)
  tab.finger_up(finger: 2)
  expect tab.count(css(".chosen")) == 1
  tab.cancel_touch()
  expect pieces_in(tab) == [] and tab.count(css(".chosen")) == 0
}

test "undoing a piece while it's being dragged lets go of it" {
  tab = open_large(Design())
  tab.click("Lump")
  draw(tab, [(300.0, 300.0)])
  tab.pointer_down()
  point_at(tab, 500.0, 500.0)
  tab.press("ctrl+z")
  tab.pointer_up()
  expect pieces_in(tab) == []
}

test "the keys lay, move and remove pieces without riding, and a held key is one step" {
  tab = open_workshop(with_piece(Design(), bowl(300, 200, 30)))
  tab.press_in("Lump", "enter")
  set(tab, "Across", 350)
  set(tab, "Down", 201)
  tab.press_in("Lay it here", "enter")
  for key in ["up", "left", "shift+down", "right"] { tab.press(key) }
  expect toast(tab) == "One piece can’t overlap another."
  expect pieces_in(tab)[1] == lump(:back, 351, 210) and distance(tab) == "0.0 m"

  hold(tab, "down", 4)
  expect pieces_in(tab)[1] == lump(:back, 351, 214)
  tab.press("ctrl+z")

  tab.press_in("Move", "enter")
  tab.type("Piece", "Bowl at 300, 200")
  set(tab, "Across", 600)
  set(tab, "Radius", 61)
  expect toast(tab) == "A bowl’s radius has to be 20 to 60 cm." and tab.value("Radius") == "30"
  expect pieces_in(tab) == [bowl(600, 200, 30), lump(:back, 351, 210)]
  tab.press_in("Move", "delete")
  expect pieces_in(tab) == [lump(:back, 351, 210)]
}

test "a finger on the yard ends an entry, which counts before the touch does" {
  tab = open_workshop(Design())
  tab.resize(390, 900)
  tab.type("Gate", "140")
  touch(tab, 156.0, 400.0)
  slide_to(tab, 795.0, 140.0)
  tab.finger_up()
  wait(1s)
  expect work_in(tab).ride().status == :finished

  tab.click("Bowl")
  tab.type("Radius", "50")
  touch(tab, 600.0, 600.0)
  tab.finger_up()
  expect pieces_in(tab).map(piece => piece.radius()) == [50]
}
