import json
import test_tabs { css, open_tab }
import ./design { Design }
import ./sample_yards { corner, full_shelf, kept }
import ./workshop_helpers { lay, open_workshop, set, shelved, work_in }
import ./page_helpers { clean_line, distance, draw, smudging_line }

with test_tabs

test "a yard is made, kept and won, and its tile hangs on the shelf and not the wall" {
  set_time_limit(2m)
  tab = open_tab("/")
  tab.click("Make a yard")
  expect tab.texts(css(".needs li")) == ["a name", "a lump", "a test ride that leaves by the gate"]
  set(tab, "Entrance", 620)
  set(tab, "Gate", 140)
  tab.type("Name", "My Corner")
  draw(tab, clean_line)
  expect distance(tab) == "9.9 m" and tab.is_disabled("Keep this yard")
  expect tab.texts(css(".needs li")) == ["a lump"]

  tab.click("Lump")
  for place in [(364.0, 542.0), (496.0, 191.0)] { draw(tab, [place]) }
  expect tab.is_enabled("Keep this yard")
  tab.reload()
  tab.click("Make a yard")
  tab.click("Keep this yard")
  expect tab.texts(css("h2")) == ["My Corner"] and tab.is_visible("No longer than 11 m")
  expect shelved(tab) == ["My Corner"] and tab.count(css(".tile")) == 0 and work_in(tab) == Design()

  draw(tab, clean_line)
  tab.click("Ride it again")
  draw(tab, smudging_line)
  expect tab.is_visible("Your better tile stays on the shelf.") and not tab.is_visible("Next yard")
  tab.reload()
  expect tab.name_of(css(".shelf canvas")) == "Gilded tile of My Corner"
  expect not tab.bounding_box(css(".shelf canvas"))
    .overlaps(tab.bounding_box(css(".shelf .plain small")))
  expect shelved(tab) == ["My Corner"] and tab.is_visible("0 of 12 tiles")
  tab.click("My Corner")
  tab.click("See tile")
  expect tab.texts(css("dialog b")) == ["Clean", "9.9 m"]
}

test "an edit that spoils the test ride says how, and Undo makes the yard fit to keep again" {
  tab = open_workshop(corner())
  unfinished = "a test ride that leaves by the gate."
  for (tool, x, y, need) in [
    ("Bowl", 416, 380, "{unfinished} Crunch! The front wheel hit a bowl."),
    ("Lump", 600, 600, "{unfinished} The gate stays shut until every lump is pressed."),
    ("Lump", 250, 620, "a test ride with no smudge, where no wheel crosses another’s lump"),
    ("Gate", 0, 400, "{unfinished} The front wheel reached the edge of the yard."),
  ] {
    if tool == "Gate" { set(tab, tool, y) } else { lay(tab, tool, x, y) }
    expect tab.texts(css(".needs li")) == [need] and tab.is_disabled("Keep this yard")
    tab.click("Undo")
    expect tab.count(css(".needs li")) == 0 and tab.is_enabled("Keep this yard")
  }
}

test "a full shelf refuses to keep a yard, and the work stays" {
  tab = open_workshop(corner())
  saved = json.encode(full_shelf())
  tab.store(:local, "shelf", saved, is_heard: each(true, false))
  tab.click("Keep this yard")
  expect tab.is_visible("Your shelf is full") and tab.texts(css("h2")) == ["The Workshop"]
  expect tab.stored(:local, "shelf") == saved and work_in(tab) == corner()
}

test "two tabs each keep a yard, and neither empties the other's work" {
  first = open_workshop(corner())
  first.store(:local, "workshop", json.encode(corner().with_name("Ours")), is_heard: false)
  first.click("Keep this yard")
  second = open_tab("/")
  second.click("Make a yard")
  expect work_in(second).name == "Ours"
  second.click("Keep this yard")
  first.reload()
  expect shelved(first) == ["My Corner", "Ours"] and work_in(first) == Design()
}

test "a yard that another tab has just kept isn't lost, even before this one hears of it" {
  tab = open_workshop(corner().with_name("Ours"))
  var theirs = Shelf()
  theirs.add(kept(corner()))
  tab.store(:local, "shelf", json.encode(theirs), is_heard: false)
  tab.click("Keep this yard")
  tab.reload()
  expect shelved(tab) == ["My Corner", "Ours"]
}

test "the workshop isn't emptied if the shelf can't be saved" {
  tab = open_workshop(corner())
  tab.set_storage_full(true)
  for _ in 0..2 {
    tab.press_in("Keep this yard", "enter")
    expect tab.texts(css("h2")) == ["My Corner"]
    tab.press_in("Make a yard", "enter")
    expect tab.value("Name") == "My Corner" and distance(tab) == "9.9 m"
  }
}
