// The workshop, when it's open in more than one tab.
import test_tabs { BrowserTab, css, open_tab }
import ./design { Design }
import ./made_helpers { corner, lay, open_workshop, set, shelved, work_in }
import ./page_helpers { clean_line, distance, draw, scores }

with test_tabs

fn another_workshop() -> BrowserTab {
  tab = open_tab("/")
  tab.click("Make a yard")
  tab
}

fn summary(tab: BrowserTab) -> List<Text> {
  ["Name", "Par", "Gate"].map(field => tab.value(field)) + [distance(tab)]
}

test "a forgotten tab shows the yard that another has made, and goes on from there" {
  set_time_limit(2m)
  first = another_workshop()
  for button in ["Tandem", "Bicycle"] { first.click(button) }
  first.hide()

  second = another_workshop()
  set(second, "Entrance", 620)
  set(second, "Gate", 140)
  second.type("Name", "My Corner")
  draw(second, clean_line)
  lay(second, "Lump", 364, 542)
  lay(second, "Lump", 496, 191)
  second.close()

  first.show()
  expect summary(first) == ["My Corner", "", "140", "9.9 m"] and scores(first)[0] == "2 of 2"
  expect first.is_disabled("Undo") and first.count(css(".toast, dialog")) == 0
  first.press("up")
  set(first, "Par", 20)
  first.reload()
  first.click("Make a yard")
  expect summary(first) == ["My Corner", "20", "140", "9.9 m"] and scores(first)[0] == "2 of 2"
}

test "two tabs that take turns keep each other's edits, and keeping the yard empties both" {
  set_time_limit(2m)
  (first, second) = (open_workshop(corner()), another_workshop())
  set(first, "Par", 20)
  second.type("Name", "Ours")
  set(first, "Gate", 150)
  ours: List<Text> = ["Ours", "20", "150", "9.9 m"]
  expect summary(first) == ours and summary(second) == ours
  second.reload()
  second.click("Make a yard")
  expect summary(second) == ours

  second.click("Keep this yard")
  expect summary(first) == ["", "", "400", "0.0 m"] and first.is_disabled("Undo")
  expect shelved(first) == ["Ours"] and work_in(first) == Design()
}
