import json
import test_tabs { BrowserTab, css, open_tab, role }
import ./page_helpers { clean_line, draw, hint_lines, scores, smudging_line }
import ./route { ride_along }
import ./tile { pressed_from }
import ./wall { Wall }

with test_tabs

fn title(tab: BrowserTab) -> Text { tab.texts(css("h2")).join("") }

test "a tile goes on the wall, and after a reload the story goes on from the next yard" {
  tab = open_tab("/")
  expect tab.count(css(".wall canvas")) == 0 and not tab.is_visible("See tile")
  draw(tab, clean_line)
  tab.click("Next yard")
  expect title(tab) == "Swing Wide" and scores(tab) == ["0 of 4", "Clean", "0.0 m"]
  expect tab.is_disabled("Undo")
  tab.reload()
  expect title(tab) == "Swing Wide" and tab.is_visible("1 of 12 tiles")
  tab.click("Yard 1: The First Corner")
  tab.click("See tile")
  expect tab.texts(css("dialog b")) == ["Clean", "9.9 m"]
}

test "a worse ride's tile is shown, but the better one stays on the wall" {
  tab = open_tab("/")
  draw(tab, clean_line)
  expect not tab.is_visible("Your better tile stays on the wall.")
  tab.click("Ride it again")
  draw(tab, smudging_line)
  expect tab.is_visible("Glazed tile") and tab.is_visible("Your better tile stays on the wall.")
  tab.click("Close")
  expect tab.name_of(css(".wall canvas")) == "Gilded tile of The First Corner"
}

test "two tabs share one wall, and a ride that was under way doesn't replace a better tile" {
  (first, second) = (open_tab("/"), open_tab("/"))
  draw(second, smudging_line[..8])
  draw(first, clean_line)
  first.click("Close")
  first.click("Yard 12: The Open Yard")
  draw(first, [(156.0, 140.0), (795.0, 640.0)])
  draw(second, [(490.0, 147.0), (530.0, 140.0), (795.0, 140.0)])
  expect second.is_visible("Glazed tile")
  for tab in [first, second] {
    tab.click("Close")
    expect tab.is_visible("2 of 12 tiles")
    expect tab.attribute("Yard 1: The First Corner", "aria-description") == "Gilded"
  }
}

test "a ride still gets its tile when nothing can be saved" {
  tab = open_tab("/")
  tab.set_storage_full(true)
  draw(tab, clean_line)
  expect tab.is_visible("Gilded tile") and tab.count(role(:alert)) > 0
}

test "a saved tile whose track runs far off its edge isn't painted" {
  tab = open_tab("/")
  draw(tab, clean_line)
  saved = tab.stored(:local, "wall") else panic("the wall is saved")
  tab.store(:local, "wall", saved.replace(`"y":620`, `"y":62000000000000`))
  tab.reload()
  expect title(tab) == "The First Corner" and tab.count(css(".wall canvas")) == 0
}

test "in the open yard, a change of rig can be undone, and a longer ride's tile can be hung" {
  tab = open_tab("/")
  tab.click("Yard 12: The Open Yard")
  draw(tab, [(156.0, 140.0), (300.0, 140.0)])
  tab.click("Tandem")
  expect tab.is_visible("Drag from here") and tab.attribute("Tandem", "aria-pressed") == "true"
  tab.click("Undo")
  expect tab.attribute("Bicycle", "aria-pressed") == "true"
  draw(tab, [(285.0, 140.0), (795.0, 640.0)])
  shorter = tab.stored(:local, "wall")
  tab.click("Ride it again")
  draw(tab, [(156.0, 140.0), (400.0, 140.0), (795.0, 650.0)])
  expect tab.is_visible("Gilded tile") and not tab.is_visible("Next yard")
  expect tab.stored(:local, "wall") == shorter
  tab.click("Hang this one instead")
  expect tab.stored(:local, "wall") != shorter
}

const short_line: List<(F64, F64)> = [
  (156.0, 140.0), (200.0, 150.0), (700.0, 610.0), (795.0, 620.0),
]

// The length of each saved tile's ride, in whole meters.
fn saved_lengths(tab: BrowserTab) -> List<Int> {
  saved = tab.stored(:local, "wall") else return []
  json.decode<Wall>(saved).tiles.values().map(tile => tile.centimeters / 100)
}

test "a stray ride through the open yard's gate leaves the pattern on the wall" {
  set_time_limit(4m)
  tab = open_tab("/")
  tab.resize(390, 800)
  tab.click("Yard 12: The Open Yard")
  draw(tab, hint_lines(levels.all[11])[0])
  expect saved_lengths(tab) == [29] and not tab.is_visible("Hang this one instead")
  tab.click("Ride it again")
  draw(tab, short_line)
  expect tab.is_visible("Gilded tile")
  tab.press("escape")
  tab.reload()
  expect saved_lengths(tab) == [29]
}

// Shows a 7 m ride's tile, when the wall has the first yard's 9 m tile and the 29 m pattern.
fn after_stray_ride() -> BrowserTab {
  var wall = Wall()
  for level in [levels.all[0], levels.all[11]] {
    tile = pressed_from(ride_along(level.route, level.yard), level) else panic("the route finishes")
    wall.hang(level, tile)
  }

  tab = open_tab("/")
  tab.store(:local, "wall", json.encode(wall))
  tab.click("Yard 12: The Open Yard")
  draw(tab, short_line)
  tab
}

test "each hung tile shows its yard's number" {
  tab = after_stray_ride()
  tab.click("Close")
  expect tab.count(css(".wall canvas")) == 2 and tab.texts(css(".yard-number")) == ["1", "12"]
}

test "no key or other button takes up the offer to replace the pattern" {
  set_time_limit(4m)
  tab = after_stray_ride()
  expect tab.is_visible("Hang this one instead") and tab.is_focused("Ride it again")
  expect tab.has_text(role(:dialog), "would replace")
  match each("escape", "enter", "space", "Ride it again", "Save picture", "Close") {
    key if key == key.lower_ascii() => tab.press(key)
    button => tab.click(button)
  }

  tab.reload()
  expect saved_lengths(tab) == [9, 29]
}

test "the offer comes again with the ride's tile, and replaces only the open yard's" {
  set_time_limit(2m)
  tab = after_stray_ride()
  for button in ["Close", "Undo", "Redo", "See tile"] { tab.click(button) }
  expect tab.is_visible("Gilded tile") and not tab.is_visible("Hang this one instead")
  tab.click("Close")
  tab.click("See this ride’s tile")
  expect saved_lengths(tab) == [9, 29] and tab.is_focused("Ride it again")

  tab.click("Hang this one instead")
  expect not tab.is_visible("Hang this one instead") and tab.is_focused("Close")
  expect tab.has_text(role(:dialog), "It hangs on your wall")
  tab.reload()
  expect saved_lengths(tab) == [9, 7]
}

test "a pattern that another tab has just hung isn't replaced, even before this one hears of it" {
  (first, second) = (after_stray_ride(), open_tab("/", browser: "second"))
  second.click("Yard 12: The Open Yard")
  second.store(:local, "wall", first.stored(:local, "wall"), is_heard: false)
  draw(second, short_line)
  expect saved_lengths(second) == [9, 29] and second.is_visible("Hang this one instead")
}
