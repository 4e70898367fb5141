// Edits and entries that the workshop refuses, and the press that comes straight from one.
import test_tabs { BrowserTab, css, role, wait }
import ./design { Design }
import ./layout { Layout, Piece }
import ./sample_yards { bowl, bowls, corner, lump, lumps, with_piece }
import ./workshop_helpers {
  enter, everything_saved, open_large, open_workshop, pieces_in, set, shelved, toast, work_in,
}
import ./page_helpers { Hand, distance, draw, slide_to, touch }

with test_tabs

fn press(tab: BrowserTab, hand: Hand, button: Str) {
  if hand == :mouse { tab.click(button) } else { tab.tap(button) }
}

const bad_par = "Par has to be a whole number of meters from 1 to 99, or blank."
const bad_opening = "The entrance and the gate have to be 100 to 700 cm down."

test "a setting that's refused gives its reason, and changes nothing" {
  tab = open_workshop(corner())
  set(tab, "Gate", 701)
  expect toast(tab) == bad_opening
  tab.paste("Name", "a".repeat(31))
  expect toast(tab) == "A name can have up to 30 characters."
  expect tab.value("Gate") == "140" and tab.value("Name") == "My Corner"
  expect work_in(tab) == corner() and tab.is_disabled("Undo")
}

test "a par that isn't whole meters from 1 to 99 gives its reason, and changes nothing" {
  tab = open_workshop(corner().with_par(20))
  for typed in ["0", "100", "-5", "12.5", "ten", "1e"] {
    enter(tab, "Par", typed)
    expect toast(tab) == bad_par
    expect tab.value("Par") == "20" and work_in(tab) == corner().with_par(20)
    expect distance(tab) == "9.9 m" and tab.is_disabled("Undo")
  }
}

test "a radius that's refused leaves the chosen bowl as it was, and the keys still remove it" {
  pieces: List<Piece> = [bowl(600, 200, 30), lump(:back, 351, 210)]
  tab = open_workshop(Design().with_layout(Layout { pieces }))
  tab.press_in("Move", "enter")
  tab.type("Piece", "Bowl at 600, 200")
  set(tab, "Radius", 61)
  expect toast(tab) == "A bowl’s radius has to be 20 to 60 cm." and tab.value("Radius") == "30"
  expect pieces_in(tab) == pieces
  tab.press_in("Move", "delete")
  expect pieces_in(tab) == [pieces[1]]
}

test "a piece that's put down where it can't go is refused, with the reason" {
  work = with_piece(with_piece(Design(), bowl(300, 200, 30)), lump(:back, 600, 600))
  tab = open_large(work)
  tab.click("Lump")
  for (x, y, reason) in [
    (55.0, 100.0, "All of a piece has to be 36 cm or more from the yard’s edge."),
    (176.0, 400.0, "The front wheel would start on a piece."),
    (349.0, 200.0, "One piece can’t overlap another."),
  ] {
    draw(tab, [(x, y)])
    expect toast(tab) == reason
    draw(tab, [(600.0, 600.0), (x, y)])
    expect toast(tab) == reason and work_in(tab) == work and tab.is_disabled("Undo")
    draw(tab, [(x + 1.0, y)])
    expect toast(tab) == "" and pieces_in(tab).size == 3
    tab.click("Undo")
  }
}

test "a 13th lump, a 21st bowl, and a rig that the pieces don't suit are refused" {
  pieces = lumps(11) + [lump(:trailer, 600, 600)] + bowls(20)
  work = Design().with_layout(Layout { rig: :bicycle_and_trailer, pieces })
  tab = open_large(work)
  for (button, limit) in [("Lump", "12 lumps"), ("Bowl", "20 bowls")] {
    tab.click(button)
    draw(tab, [(400.0, 600.0)])
    expect toast(tab) == "A yard can have up to {limit}."
  }

  tab.click("Bicycle")
  expect toast(tab) == "A lump that’s marked for the trailer needs a rig that has one."
  expect work_in(tab) == work and tab.attribute("Trailer", "aria-pressed") == "true"

  other = open_large(with_piece(Design(), bowl(230, 400, 20)))
  other.click("Tandem")
  expect toast(other) == "The front wheel would start on a piece."
}

test "a finger on the yard ends an entry, which counts before the touch does" {
  tab = open_workshop(Design())
  tab.resize(390, 900)
  tab.type("Gate", "140")
  touch(tab, 156.0, 400.0)
  slide_to(tab, 795.0, 140.0)
  tab.finger_up()
  wait(1s)
  expect work_in(tab).ride().status == :finished

  tab.click("Bowl")
  tab.type("Radius", "50")
  touch(tab, 600.0, 600.0)
  tab.finger_up()
  expect pieces_in(tab).map(piece => piece.radius()) == [50]
}

test "Keep, straight from a refused entry, only gives the reason, and the next press keeps" {
  set_time_limit(4m)
  entries: List<(Text, Text, Text)> = [
    ("Par", "10.5", bad_par),
    ("Par", "100", bad_par),
    ("Gate", "50", bad_opening),
    ("Gate", "150.5", "“Gate” has to be a whole number of centimeters."),
    ("Gate", "", "“Gate” has to be a whole number of centimeters."),
    ("Entrance", "800", bad_opening),
  ]

  (field, typed, reason) = entries[each(0..entries.size)]
  (tab, hand) = (open_workshop(corner()), each(Hand.mouse, Hand.finger))
  tab.type(field, typed)
  press(tab, hand, "Keep this yard")
  expect tab.has_text(css(".toast"), reason) and shelved(tab) == [] and work_in(tab) == corner()

  press(tab, hand, "Keep this yard")
  expect tab.is_visible("No longer than 11 m") and tab.count(css(".toast")) == 1
  tab.click("Edit a copy")
  expect shelved(tab) == ["My Corner"] and work_in(tab) == corner()
}

test "a good par needs just one press" {
  tab = open_workshop(corner())
  tab.type("Par", "20")
  press(tab, each(Hand.mouse, Hand.finger), "Keep this yard")
  expect shelved(tab) == ["My Corner"] and tab.is_visible("No longer than 20 m")
}

test "a fraction in Across lays nothing, and a whole number lays the lump at one press" {
  (tab, hand) = (open_workshop(Design()), each(Hand.mouse, Hand.finger))
  tab.click("Lump")
  tab.type("Across", "300.5")
  press(tab, hand, "Lay it here")
  expect toast(tab) == "“Across” has to be a whole number of centimeters."
  expect work_in(tab) == Design()

  tab.type("Across", "300")
  press(tab, hand, "Lay it here")
  expect work_in(tab).layout.pieces == [lump(:back, 300, 200)]
}

// The fields are found on the page, so one that's added later is tried too.
test "no button acts straight from an entry that its field can't take, and each gives one reason" {
  set_time_limit(6m)
  (tab, hand) = (open_workshop(corner()), each(Hand.mouse, Hand.finger))
  tab.resize(1280, 1000)
  tab.click("Bowl")
  before = everything_saved(tab)
  labels = tab.texts(css(".fields label:has(small)"))
  expect labels.size == 6

  button = each("Keep this yard", "Lay it here")
  for label in labels {
    field = label.cut(' ').0
    shown = tab.value(field)
    for typed in ["50.5", "1e", if field == "Par" { "0" } else { "" }] {
      tab.type(field, typed)
      press(tab, hand, button)
      expect everything_saved(tab) == before and tab.value(field) == shown
      expect tab.count(css(".toast")) == 1 and toast(tab).contains(field)
      expect tab.count(role(:button, "Dismiss")) == 0
    }
  }
}

test "a refused radius lays no bowl, by the button or on the yard, until the next press" {
  set_time_limit(2m)
  (tab, hand) = (open_workshop(Design()), each(Hand.mouse, Hand.finger))
  is_on_yard = each(true, false)
  tab.click("Bowl")
  var radii = List<List<Int>>()
  for typed in [some("61"), none, some("50")] {
    if typed is some(radius) { tab.type("Radius", radius) }
    if is_on_yard {
      draw(tab, [(600.0, 600.0)], hand: hand)
    } else {
      press(tab, hand, "Lay it here")
    }

    radii.push(work_in(tab).layout.pieces.map(piece => piece.radius()))
    if tab.is_enabled("Undo") { tab.click("Undo") }
  }

  expect radii == [[], [30], [50]]
}

test "a refusal that came before the press doesn't cost that press" {
  set_time_limit(4m)
  tab = open_workshop(Design())
  tab.click("Lump")
  for way_out in ["enter", "tab", "click", "blur"] {
    for way_in in ["click", "tap", "enter", "space"] {
      tab.type("Across", "300.5")
      match way_out {
        "click" => tab.click(css("h2"))
        "blur" => tab.focus("Help")
        else => tab.press(way_out)
      }

      expect tab.count(css(".toast")) > 0
      match way_in {
        "click" => tab.click("Lay it here")
        "tap" => tab.tap("Lay it here")
        else => tab.press_in("Lay it here", way_in)
      }

      expect work_in(tab).layout.pieces == [lump(:back, 400, 200)]
      tab.click("Undo")
    }
  }
}

// A screen reader may click a button without moving the focus to it.
test "a click that leaves the focus in a field still counts that field's entry first" {
  tab = open_workshop(corner())
  for (typed, count) in [("10.5", 0), ("20", 1)] {
    tab.type("Par", typed)
    tab.fire_event("Keep this yard", "click")
    wait(100ms)
    expect shelved(tab).size == count
  }

  expect tab.is_visible("No longer than 20 m")
}

test "the reason doesn't cover a button that's at the foot of a phone's window" {
  (tab, hand) = (open_workshop(corner()), each(Hand.mouse, Hand.finger))
  tab.resize(390, 820)
  tab.type("Par", "10.5")
  press(tab, hand, "Keep this yard")
  wait(500ms)
  button = tab.bounding_box("Keep this yard")
  expect button.y > 750.0 and not tab.bounding_box(css(".toast")).overlaps(button)
  press(tab, hand, "Keep this yard")
  expect shelved(tab) == ["My Corner"]
}

test "a press on the yard, straight from a refused entry, lays a lump but no bowl" {
  set_time_limit(2m)
  (tab, tool) = (open_workshop(corner()), each("Lump", "Bowl"))
  tab.resize(1400, 904)
  tab.click(tool)
  tab.type("Gate", "50")
  draw(tab, [(600.0, 600.0)])
  expect toast(tab) == bad_opening and tab.value("Gate") == "140"
  expect work_in(tab)
    == if tool == "Lump" { with_piece(corner(), lump(:back, 600, 600)) } else { corner() }
}

test "Keep, straight from an entry that spoils the test ride, keeps nothing until that's undone" {
  tab = open_workshop(corner())
  tab.type("Gate", "400")
  tab.click("Keep this yard")
  expect shelved(tab) == [] and toast(tab) == "" and tab.value("Gate") == "400"
  expect tab.is_disabled("Keep this yard")
  expect tab.texts(css(".needs li"))
    == ["a test ride that leaves by the gate. The front wheel reached the edge of the yard."]

  for button in ["Undo", "Keep this yard"] { tab.click(button) }
  expect shelved(tab) == ["My Corner"] and tab.is_visible("No longer than 11 m")
}
