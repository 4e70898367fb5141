// The workshop, when it's open in more than one tab.
import json
import test_tabs { BrowserTab, css, open_tab, wait }
import ./design { Design }
import ./sample_yards { corner, delivery }
import ./workshop_helpers { link_to, lay, open_workshop, set, shelved, work_in }
import ./page_helpers { clean_line, distance, draw, point_at, scores }

with test_tabs

fn another_workshop() -> BrowserTab {
  tab = open_tab("/")
  tab.click("Make a yard")
  tab
}

fn summary(tab: BrowserTab) -> List<Text> {
  ["Name", "Par", "Gate"].map(field => tab.value(field)) + [distance(tab)]
}

test "a forgotten tab shows the yard that another has made, and goes on from there" {
  set_time_limit(2m)
  first = another_workshop()
  for button in ["Tandem", "Bicycle"] { first.click(button) }
  first.hide()

  second = another_workshop()
  set(second, "Entrance", 620)
  set(second, "Gate", 140)
  second.type("Name", "My Corner")
  draw(second, clean_line)
  lay(second, "Lump", 364, 542)
  lay(second, "Lump", 496, 191)
  second.close()

  first.show()
  expect summary(first) == ["My Corner", "", "140", "9.9 m"] and scores(first)[0] == "2 of 2"
  expect first.is_disabled("Undo") and first.count(css(".toast, dialog")) == 0
  first.press("up")
  set(first, "Par", 20)
  first.reload()
  first.click("Make a yard")
  expect summary(first) == ["My Corner", "20", "140", "9.9 m"] and scores(first)[0] == "2 of 2"
}

test "two tabs that take turns keep each other's edits, and keeping the yard empties both" {
  set_time_limit(2m)
  (first, second) = (open_workshop(corner()), another_workshop())
  set(first, "Par", 20)
  second.type("Name", "Ours")
  set(first, "Gate", 150)
  ours: List<Text> = ["Ours", "20", "150", "9.9 m"]
  expect summary(first) == ours and summary(second) == ours
  second.reload()
  second.click("Make a yard")
  expect summary(second) == ours

  second.click("Keep this yard")
  expect summary(first) == ["", "", "400", "0.0 m"] and first.is_disabled("Undo")
  expect shelved(first) == ["Ours"] and work_in(first) == Design()
}

// Each way that the workshop has of changing its work.
const moves: List<Text> = [
  "pedal", "rub out", "draw", "lay", "drag", "nudge", "delete", "Gate", "Par", "Name", "Tandem",
  "Reversing", "Start over", "Undo", "Redo",
]

fn make(tab: BrowserTab, move: Str) {
  match move {
    "pedal" | "nudge" => tab.press_in("Help", "up")
    "rub out" => tab.press_in("Help", "backspace")
    "draw" => draw(tab, [(250.0, 620.0), (300.0, 620.0)])
    "lay" => lay(tab, "Bowl", 600, 600)
    "drag" => draw(tab, [(496.0, 191.0), (600.0, 191.0)])
    "delete" => tab.click("Remove piece")
    "Gate" => set(tab, move, 150)
    "Par" | "Name" => {
      tab.paste(move, "20")
      tab.press("tab")
    }
    else => tab.click(move)
  }
}

// A tab that's frozen, or is only a moment behind, hasn't heard of the other's save.
test "no move replaces saved work that its tab hasn't shown, and the tab then shows it" {
  set_time_limit(4m)
  tab = open_workshop(corner())
  tab.resize(1400, 904)
  tab.click("Start over")
  draw(tab, clean_line[..2])
  for key in ["up", "ctrl+z"] { tab.press(key) }

  move = moves[each(0..moves.size)]
  if move is "drag" | "nudge" | "delete" {
    tab.click("Move")
    tab.type("Piece", "Lump for the back wheel at 496, 191")
  }

  theirs = corner().with_name("Theirs")
  tab.store(:local, "workshop", json.encode(theirs), is_heard: false)
  make(tab, move)
  expect work_in(tab) == theirs and summary(tab) == ["Theirs", "", "140", "9.9 m"]
  expect tab.is_disabled("Undo") and tab.is_disabled("Redo")
}

test "work that arrives in the middle of a line ends that line, and stays as it is" {
  tab = open_workshop(Design())
  point_at(tab, 156.0, 400.0)
  tab.pointer_down()
  point_at(tab, 300.0, 400.0)
  tab.store(:local, "workshop", json.encode(corner()), is_heard: each(true, false))
  point_at(tab, 400.0, 400.0)
  tab.pointer_up()
  wait(400ms)
  expect work_in(tab) == corner() and summary(tab) == ["My Corner", "", "140", "9.9 m"]
}

test "Edit a copy asks about work that its tab hasn't heard of" {
  tab = open_tab(link_to(corner()))
  tab.store(:local, "workshop", json.encode(delivery()), is_heard: false)
  for button in ["Edit a copy", "Cancel"] { tab.click(button) }
  expect work_in(tab) == delivery()
}

test "a tab that rides and one that edits keep their own Undo steps, even as a yard is removed" {
  set_time_limit(2m)
  first = open_tab("/")
  draw(first, [(156.0, 620.0), (467.0, 620.0)])
  second = open_tab(link_to(corner()))
  second.click("Edit a copy")
  second.type("Name", "Ours")
  expect first.texts(css("h2")) == ["The First Corner"] and distance(first) == "3.0 m"
  first.click("Undo")
  expect distance(first) == "0.0 m"

  for button in ["My Corner", "Remove", "Remove it"] { first.click(button) }
  expect second.texts(css("h2")) == ["The Workshop"] and shelved(second) == []
  expect second.value("Name") == "Ours" and distance(second) == "9.9 m"
  second.click("Undo")
  expect second.value("Name") == "My Corner"
}
