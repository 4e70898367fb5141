// Keys that are held down in the workshop.
import test_tabs { BrowserTab }
import ./design { Design }
import ./made_helpers { bowl, corner, lay, open_workshop, with_piece, work_in }
import ./page_helpers { distance, draw }

with test_tabs

fn hold(tab: BrowserTab, target: Str, key: Str, steps: Int) {
  tab.focus(target)
  tab.key_down(key)
  for _ in 1..steps { tab.key_repeat(key) }
  tab.key_up(key)
}

test "one Undo takes back a key that was held in Entrance, and brings back the test ride" {
  set_time_limit(2m)
  tab = open_workshop(Design())
  draw(tab, [(156.0, 400.0), (795.0, 400.0)])
  hold(tab, "Entrance", "up", 105)
  tab.click("Undo")
  expect tab.value("Entrance") == "400" and distance(tab) == "6.1 m"
  tab.click("Redo")
  expect tab.value("Entrance") == "505" and distance(tab) == "0.0 m"
}

test "a key that's held in each of four fields takes four Undos, and three presses take three" {
  set_time_limit(2m)
  tab = open_workshop(corner())
  lay(tab, "Bowl", 600, 500)
  tab.click("Move")
  tab.type("Piece", "Bowl at 600, 500")
  fields: List<Text> = ["Radius", "Across", "Down", "Gate"]
  for field in fields { hold(tab, field, "up", 10) }

  var seen = List<Text>()
  for _ in 0..4 {
    seen.push(fields.map(field => tab.value(field)).join(" "))
    tab.click("Undo")
  }

  expect seen == ["40 610 510 150", "40 610 510 140", "40 610 500 140", "40 600 500 140"]
  expect work_in(tab) == with_piece(corner(), bowl(600, 500, 30))

  for _ in 0..3 { tab.press_in("Gate", "up") }
  for gate in ["142", "141", "140"] {
    tab.click("Undo")
    expect tab.value("Gate") == gate
  }
}
