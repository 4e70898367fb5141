import test_tabs { open_tab, wait }
import ./design { Design }
import ./layout { Layout, Piece }
import ./sample_yards { bowl, corner, lump, with_piece }
import ./workshop_helpers { lay, open_workshop, set, work_in }
import ./page_helpers { distance, draw, hold, hold_in, notice, point_at }

with test_tabs

test "Undo and Redo go a line at a time, and starting over can be undone" {
  tab = open_tab("/")
  expect tab.is_disabled("Undo") and tab.is_disabled("Redo") and tab.is_disabled("Start over")
  draw(tab, [(156.0, 620.0), (267.0, 620.0)])
  draw(tab, [(252.0, 620.0), (300.0, 620.0), (367.0, 620.0)])
  steps = [("Start over", "0.0 m"), ("Undo", "2.0 m"), ("Undo", "1.0 m"), ("Redo", "2.0 m")]
  for (button, expected) in steps {
    tab.click(button)
    expect distance(tab) == expected
  }
}

test "a tap on the wheel leaves nothing to undo" {
  tab = open_tab("/")
  draw(tab, [(156.0, 620.0), (160.0, 620.0)])
  expect tab.is_disabled("Undo")
}

test "undoing in the middle of a line ends that line" {
  tab = open_tab("/")
  point_at(tab, 156.0, 620.0)
  tab.pointer_down()
  point_at(tab, 400.0, 620.0)
  wait(50ms)
  tab.press("ctrl+z")
  point_at(tab, 450.0, 620.0)
  wait(400ms)
  expect distance(tab) == "0.0 m" and tab.is_enabled("Redo")
}

test "Undo and Redo cover edits and riding, and a name is typed in one step" {
  tab = open_workshop(corner())
  tab.click("Tandem")
  tab.press("up")
  tab.type("Name", "Our")
  tab.click("Reversing")

  var seen = List<Text>()
  for button in ["Undo", "Undo", "Undo", "Undo", "Redo", "Redo", "Redo", "Redo"] {
    tab.click(button)
    rig = work_in(tab).layout.rig.name
    seen.push("{rig} {distance(tab)} {tab.value("Name")} {tab.is_checked("Reversing")}")
  }

  expect seen == [
    "tandem 0.1 m Our false", "tandem 0.1 m My Corner false", "tandem 0.0 m My Corner false",
    "bicycle 9.9 m My Corner false", "tandem 0.0 m My Corner false", "tandem 0.1 m My Corner false",
    "tandem 0.1 m Our false", "tandem 0.1 m Our true",
  ]
}

test "typing after a ride is a new step" {
  tab = open_workshop(Design())
  tab.type("Name", "One")
  tab.press_in("Help", "up")
  tab.type("Name", "Two")
  tab.click("Undo")
  expect tab.value("Name") == "One" and distance(tab) == "0.1 m"
}

test "one Undo takes back a key that was held in Entrance, and brings back the test ride" {
  set_time_limit(2m)
  tab = open_workshop(Design())
  draw(tab, [(156.0, 400.0), (795.0, 400.0)])
  hold_in(tab, "Entrance", "up", 105)
  tab.click("Undo")
  expect tab.value("Entrance") == "400" and distance(tab) == "6.1 m"
  tab.click("Redo")
  expect tab.value("Entrance") == "505" and distance(tab) == "0.0 m"
}

test "a key that's held in each of four fields takes four Undos, and three presses take three" {
  set_time_limit(2m)
  tab = open_workshop(corner())
  lay(tab, "Bowl", 600, 500)
  tab.click("Move")
  tab.type("Piece", "Bowl at 600, 500")
  fields: List<Text> = ["Radius", "Across", "Down", "Gate"]
  for field in fields { hold_in(tab, field, "up", 10) }

  var seen = List<Text>()
  for _ in 0..4 {
    seen.push(fields.map(field => tab.value(field)).join(" "))
    tab.click("Undo")
  }

  expect seen == ["40 610 510 150", "40 610 510 140", "40 610 500 140", "40 600 500 140"]
  expect work_in(tab) == with_piece(corner(), bowl(600, 500, 30))

  for _ in 0..3 { tab.press_in("Gate", "up") }
  for gate in ["142", "141", "140"] {
    tab.click("Undo")
    expect tab.value("Gate") == gate
  }
}

// The controls are found on the page, so one that's added later is tried too.
test "whichever control has the focus, a held arrow is at most one step, and a step of its own" {
  set_time_limit(4m)
  pieces: List<Piece> = [lump(:front, 400, 200), bowl(600, 500, 30)]
  tab = open_workshop(Design().with_layout(Layout { rig: :bicycle_and_trailer, pieces }))
  set(tab, "Par", 20)
  tab.click("Move")
  piece = each("Lump for the front wheel at 400, 200", "Bowl at 600, 500")
  tab.type("Piece", piece)

  before = work_in(tab)
  var changes = 0
  tab.focus("Move")
  while not tab.is_focused("Par") {
    hold(tab, "down", 4)
    if work_in(tab) != before {
      changes += 1
      tab.fire_event("Undo", "click")
      expect work_in(tab) == before
    }

    if tab.is_focused("Piece") { tab.type("Piece", piece) }
    tab.press("tab")
  }

  // The fields are the piece's three, Entrance and Gate. Six buttons leave the key to the piece.
  expect changes == 5 + 6
}

test "a held key whose first step is refused doesn't join the edit before it" {
  tab = open_workshop(corner())
  set(tab, "Par", 20)
  tab.type("Gate", "50")
  hold_in(tab, "Gate", "up", 4)
  expect tab.value("Gate") == "143"
  tab.click("Undo")
  expect work_in(tab) == corner().with_par(20)
}

test "a click that follows a held key is a step of its own, even if the key's release is missed" {
  tab = open_workshop(corner())
  tab.focus("Gate")
  tab.key_down("up")
  tab.key_repeat("up")
  if each(true, false) { tab.key_up("up") }
  for button in ["Reversing", "Undo"] { tab.click(button) }
  expect tab.value("Gate") == "142" and not tab.is_checked("Reversing")
}

test "a held Backspace is one step, and the next press is another" {
  tab = open_tab("/")
  draw(tab, [(156.0, 620.0), (467.0, 620.0)])
  hold(tab, "backspace", 5)
  tab.press("backspace")
  expect distance(tab) == "2.4 m"
  for length in ["2.5 m", "3.0 m", "0.0 m"] {
    tab.click("Undo")
    expect distance(tab) == length
  }

  expect tab.is_disabled("Undo")
}

test "a key that's held in a field, on the yard and in the field again makes three steps" {
  tab = open_workshop(Design())
  hold_in(tab, "Gate", "up", 5)
  tab.click("Ride")
  hold(tab, "up", 5)
  hold_in(tab, "Gate", "up", 5)
  expect tab.value("Gate") == "410" and distance(tab) == "0.5 m"
  for (gate, length) in [("405", "0.5 m"), ("405", "0.0 m"), ("400", "0.0 m")] {
    tab.click("Undo")
    expect tab.value("Gate") == gate and distance(tab) == length
  }

  expect tab.is_disabled("Undo")
}

test "separate presses are separate steps, and Undo keeps the last 100" {
  set_time_limit(6m)
  tab = open_workshop(Design())
  tab.focus("Gate")
  for _ in 0..101 { tab.press("up") }
  expect tab.value("Gate") == "501"
  for _ in 0..100 { tab.click("Undo") }
  expect tab.value("Gate") == "401" and tab.is_disabled("Undo")
}

test "steering doesn't break a held pedal into two steps" {
  tab = open_tab("/")
  tab.key_down("up")
  tab.press("left")
  tab.key_repeat("up")
  tab.key_up("up")
  expect distance(tab) == "0.2 m" and notice(tab) == ""
  tab.click("Undo")
  expect distance(tab) == "0.0 m" and tab.is_disabled("Undo")
}
