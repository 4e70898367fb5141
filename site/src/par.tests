// A maker's own par, from the page's side.
import math { tau }
import test_tabs { BrowserTab, css, open_tab }
import ./design { Design }
import ./sample_yards { corner }
import ./workshop_helpers { copied_fragment, enter, open_workshop, set, shelved, toast, work_in }
import ./page_helpers { clean_line, distance, draw }

with test_tabs

// Two longer ways around My Corner. The dip is just over 10.5 m, which the scorecard rounds up.
const dip_line: List<(F64, F64)> = clean_line[..7]
  + [(560.0, 140.0), (610.0, 165.0), (660.0, 225.0), (700.0, 230.0), (735.0, 195.0), (795.0, 110.0)]

fn loop_line() -> List<(F64, F64)> {
  circle = List.filled_by(25, i => {
    angle = tau * F64(i) / 24.0
    (266.0 + 150.0 * angle.cos(), 380.0 - 150.0 * angle.sin())
  })

  clean_line[..4] + circle + clean_line[4..]
}

// Rides a line, reads the tile that it earns, and starts over.
fn tile_for(tab: BrowserTab, line: [(F64, F64)]) -> Text {
  draw(tab, line)
  verdict = tab.texts(css("dialog h3, dialog .mark:last-child")).join(". ")
  tab.click("Ride it again")
  verdict
}

fn keep_with(tab: BrowserTab, par: Str) {
  tab.type("Par", par)
  tab.click("Keep this yard")
}

test "Undo and Redo cover setting and clearing the par, and the test ride stays" {
  tab = open_workshop(corner().with_par(20))
  for typed in ["99", ""] { enter(tab, "Par", typed) }
  expect toast(tab) == "" and work_in(tab) == corner()

  var seen = List<Text>()
  for button in ["Undo", "Undo", "Redo", "Redo"] {
    tab.click(button)
    seen.push("{tab.value("Par")}, {distance(tab)}")
  }

  expect seen == ["99, 9.9 m", "20, 9.9 m", "99, 9.9 m", ", 9.9 m"]
}

test "the par outlasts a reload, a new rig and a ride, even if it's the usual one" {
  (tab, par) = (open_workshop(corner()), each("20", "11"))
  enter(tab, "Par", par)
  tab.reload()
  tab.click("Make a yard")
  expect tab.value("Par") == par and distance(tab) == "9.9 m"
  tab.click("Tandem")
  expect tab.value("Par") == par and distance(tab) == "0.0 m"
  tab.press("up")
  tab.type("Name", "Ours")
  expect tab.value("Par") == par and distance(tab) == "0.1 m"
}

test "a par that's shorter than the test ride is taken, but the yard can't be kept with it" {
  tab = open_workshop(corner())
  set(tab, "Par", 9)
  expect toast(tab) == "" and tab.value("Par") == "9" and tab.is_disabled("Keep this yard")
  expect tab.texts(css(".needs li"))
    == ["a shorter test ride or a higher par, so that both stars can be won"]
  expect tab.texts(css(".mark.lost")) == ["No longer than 9 m 9.9 m"]

  for (par, limit) in [(10, 10), (99, 40)] {
    set(tab, "Par", par)
    expect tab.is_enabled("Keep this yard") and tab.count(css(".needs li, .mark.lost")) == 0
    expect tab.is_visible("No longer than {limit} m")
  }
}

test "the par can be read and set on a phone" {
  tab = open_workshop(corner())
  tab.resize(390, 800)
  tab.tap("Par")
  set(tab, "Par", 20)
  expect tab.value("Par") == "20" and work_in(tab).par == 20
  expect not tab.overflows_horizontally(css("html")) and not tab.overflows_horizontally("Par")
  expect not tab.bounding_box("Par").overlaps(tab.bounding_box("Name"))
}

test "a tight par is on the scorecard and decides the star, here and in a fresh browser" {
  set_time_limit(2m)
  maker = open_workshop(corner())
  keep_with(maker, "10")
  friend = open_tab("/#{copied_fragment(maker)}", browser: "fresh")
  for tab in [maker, friend] {
    expect tab.is_visible("No longer than 10 m")
    expect tile_for(tab, dip_line) == "Glazed tile. No longer than 10 m 10.6 m"
    expect tile_for(tab, clean_line) == "Gilded tile. No longer than 10 m 9.9 m"
  }
}

test "a slack par gilds the loop, the usual one doesn't, and keeping leaves Par blank" {
  set_time_limit(2m)
  tab = open_workshop(corner())
  par = each("20", "")
  keep_with(tab, par)
  if par == "20" {
    expect tile_for(tab, loop_line()) == "Gilded tile. No longer than 20 m 19.3 m"
  } else {
    expect tile_for(tab, dip_line) == "Gilded tile. No longer than 11 m 10.6 m"
    expect tile_for(tab, loop_line()) == "Glazed tile. No longer than 11 m 19.3 m"
  }

  tab.click("Make a yard")
  expect tab.value("Par") == "" and distance(tab) == "0.0 m" and work_in(tab) == Design()
}

test "a copy with the usual par is the same yard, and one with another has its own tile and ride" {
  set_time_limit(2m)
  tab = open_workshop(corner())
  tab.click("Keep this yard")
  _ = tile_for(tab, clean_line)
  tab.press("up")
  first = copied_fragment(tab)

  tab.click("Edit a copy")
  expect tab.value("Par") == ""
  keep_with(tab, "11")
  expect shelved(tab).size == 1 and tab.is_visible("See tile") and distance(tab) == "0.1 m"
  expect work_in(tab) == Design()

  tab.click("Edit a copy")
  expect tab.value("Par") == ""
  keep_with(tab, "10")
  expect shelved(tab).size == 2 and not tab.is_visible("See tile") and distance(tab) == "0.0 m"
  second = copied_fragment(tab)
  tab.click("Edit a copy")
  expect tab.value("Par") == "10"

  tab.reload()
  for (fragment, par, length) in [(first, 11, "0.1 m"), (second, 10, "0.0 m")] {
    tab.visit("/#{fragment}")
    expect shelved(tab).size == 2 and tab.count(css(".shelf .tile")) == 1
    expect tab.is_visible("No longer than {par} m") and distance(tab) == length
  }
}
