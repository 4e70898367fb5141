import test_tabs { css }
import ./design { Design }
import ./sample_yards { bowl, corner, lump, with_piece }
import ./workshop_helpers { open_large, open_workshop, pieces_in, set, toast, work_in }
import ./page_helpers { distance, draw, hold, point_at, touch }

with test_tabs

test "a mouse lays, moves and removes pieces, and each of those is one step" {
  tab = open_large(Design())
  tab.click("Lump")
  tab.type("Wheel", "front wheel")
  draw(tab, [(364.0, 542.0)])
  tab.click("Bowl")
  set(tab, "Radius", 45)
  draw(tab, [(200.0, 200.0), (300.0, 200.0)])
  laid: List<Piece> = [lump(:front, 364, 542), bowl(300, 200, 45)]
  expect pieces_in(tab) == laid and tab.texts(css(".chosen")) == ["300, 200"]

  tab.click("Move")
  draw(tab, [(400.0, 542.0), (336.0, 200.0), (636.0, 100.0)])
  expect pieces_in(tab) == [lump(:front, 600, 100), laid[1]]
  tab.click("Remove piece")
  expect pieces_in(tab) == [laid[1]] and tab.is_disabled("Remove piece")
  for _ in 0..2 { tab.click("Undo") }
  expect pieces_in(tab) == laid and distance(tab) == "0.0 m"
}

test "moving a bowl off the tracks brings back the ride, even after a reload or a futile pedal" {
  tab = open_large(corner())
  tab.click("Bowl")
  draw(tab, [(416.0, 380.0)])
  expect distance(tab) == "4.2 m"
  tab.reload()
  tab.click("Make a yard")
  tab.press("up")
  tab.click("Move")
  draw(tab, [(416.0, 380.0), (600.0, 380.0)])
  expect distance(tab) == "9.9 m" and work_in(tab) == with_piece(corner(), bowl(600, 380, 30))
}

test "riding on from a stop gives up the rest of the old ride, until that's undone" {
  tab = open_large(with_piece(corner(), bowl(416, 380, 30)))
  tab.press("backspace")
  tab.click("Move")
  draw(tab, [(416.0, 380.0), (600.0, 380.0)])
  expect distance(tab) == "4.1 m"
  for _ in 0..2 { tab.click("Undo") }
  draw(tab, [(416.0, 380.0), (600.0, 380.0)])
  expect distance(tab) == "9.9 m"
}

test "a second finger is ignored, and a touch that's interrupted lays nothing" {
  tab = open_workshop(Design())
  tab.resize(390, 800)
  tab.click("Lump")
  touch(tab, 300.0, 300.0)
  touch(tab, 600.0, 600.0, finger: 2)
  tab.finger_up(finger: 2)
  expect tab.count(css(".chosen")) == 1
  tab.cancel_touch()
  expect pieces_in(tab) == [] and tab.count(css(".chosen")) == 0
}

test "undoing a piece while it's being dragged lets go of it" {
  tab = open_large(Design())
  tab.click("Lump")
  draw(tab, [(300.0, 300.0)])
  tab.pointer_down()
  point_at(tab, 500.0, 500.0)
  tab.press("ctrl+z")
  tab.pointer_up()
  expect pieces_in(tab) == []
}

test "the keys lay, move and remove pieces without riding, and a held key is one step" {
  tab = open_workshop(with_piece(Design(), bowl(300, 200, 30)))
  tab.press_in("Lump", "enter")
  set(tab, "Across", 350)
  set(tab, "Down", 201)
  tab.press_in("Lay it here", "enter")
  for key in ["up", "left", "shift+down", "right"] { tab.press(key) }
  expect toast(tab) == "One piece can’t overlap another."
  expect pieces_in(tab)[1] == lump(:back, 351, 210) and distance(tab) == "0.0 m"

  hold(tab, "down", 4)
  expect pieces_in(tab)[1] == lump(:back, 351, 214)
  tab.press("ctrl+z")

  tab.press_in("Move", "enter")
  tab.type("Piece", "Bowl at 300, 200")
  set(tab, "Across", 600)
  expect pieces_in(tab) == [bowl(600, 200, 30), lump(:back, 351, 210)]
  tab.press_in("Move", "delete")
  expect pieces_in(tab) == [lump(:back, 351, 210)]
}
