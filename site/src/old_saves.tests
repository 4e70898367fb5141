// What earlier versions of the page saved and shared still has to open.
import json
import test_tabs { css, open_blank_tab, open_tab }
import ./draft { draft_of }
import ./level { Level, bowl, lump }
import ./levels
import ./page_helpers { colors_from, distance, is_ivory, notice }
import ./route { ride_along }
import ./tile { pressed_from }
import ./workshop_helpers { shelved }
import ./yard { Yard }

with test_tabs

// The last puzzle, before its lumps and bowls moved.
const old_level = Level {
  ..levels.all[10],
  par_meters: 21,
  yard: Yard {
    ..levels.all[10].yard,
    lumps: [
      lump(:trailer, 403, 719), lump(:front, 640, 350), lump(:front, 368, 187),
      lump(:trailer, 440, 201),
    ],
    bowls: [
      bowl(305, 735, 32), bowl(310, 660, 26), bowl(495, 735, 32), bowl(520, 660, 26),
      bowl(480, 290, 32), bowl(180, 330, 44), bowl(690, 580, 38), bowl(150, 130, 30),
    ],
  },
  route: [
    :straight(210), :left(180, 110), :straight(150), :turn_back(165), :right(255, 95),
    :straight(60), :turn_back(145), :left(120, 55), :straight(100), :right(170, 135),
    :straight(230),
  ],
}

test "a tile from an earlier layout keeps its tracks and its stars" {
  ride = ride_along(old_level.route, old_level.yard)
  tile = pressed_from(ride, old_level) else panic("the route finishes")
  saved = `{"tiles":{"last-delivery":` + json.encode(tile) + `}}`
  tab = open_blank_tab()
  tab.set_reduced_motion(true)
  tab.store(:local, "wall", saved)
  tab.visit("/")
  tab.click("Yard 11: The Last Delivery")
  tab.click("See tile")
  expect tab.texts(css("dialog h3, dialog .mark:not(.lost)"))
    == ["Gilded tile", "No wheel on another’s lump Clean", "No longer than 21 m 19.5 m"]
  expect tab.stored(:local, "wall") == saved

  // Only the old route took the trailer this far down.
  expect colors_from(tab, 402.0, 700.0).any(is_ivory)
}

test "an unfinished ride from an earlier layout opens as far as a bowl that's now in its way" {
  var ride = ride_along(old_level.route, old_level.yard)
  (steps, length, is_stopped) = each((400, "8.0 m", false), (700, "10.7 m", true))
  ride.wind_back(steps)
  tab = open_blank_tab()
  tab.store(:local, "drafts", `{"last-delivery":` + json.encode(draft_of(ride)) + `}`)
  tab.visit("/")
  tab.click("Yard 11: The Last Delivery")
  expect distance(tab) == length and notice(tab).starts_with("Crunch!") == is_stopped
  tab.press("backspace")
  expect distance(tab) != length and notice(tab) == ""
}

// These are what the page saved and copied before a maker could choose the par, so they mustn't be
// written again.
const old_shelf: Str = embed "before_par/shelf.json"
const old_drafts: Str = embed "before_par/drafts.json"
const old_work: Str = embed "before_par/workshop.json"
const old_fragment: Str = embed "before_par/link.txt"

test "a yard that was kept before par could be chosen has the same par, tile, unfinished ride and link" {
  tab = open_blank_tab()
  tab.store(:local, "shelf", old_shelf)
  tab.store(:local, "drafts", old_drafts)
  tab.visit("/")
  tab.click("My Corner")
  expect tab.is_visible("No longer than 11 m") and distance(tab) == "2.0 m"
  expect tab.name_of(css(".shelf canvas")) == "Gilded tile of My Corner"
  tab.click("Copy link")
  expect tab.value("Link").cut('#').1 == old_fragment

  tab.visit("/#{old_fragment}")
  expect shelved(tab) == ["My Corner"] and distance(tab) == "2.0 m"
  expect tab.stored(:local, "shelf") == old_shelf and tab.stored(:local, "drafts") == old_drafts
}

test "a link that was shared before par could be chosen opens with the same par in a fresh browser" {
  tab = open_tab("/#{old_fragment}")
  expect shelved(tab) == ["My Corner"] and tab.is_visible("No longer than 11 m")
}

test "work that was left in the workshop before par could be chosen is still there, with Par blank" {
  tab = open_blank_tab()
  tab.store(:local, "workshop", old_work)
  tab.visit("/")
  tab.click("Make a yard")
  expect tab.value("Name") == "Half Done" and tab.value("Par") == "" and distance(tab) == "0.1 m"
  expect tab.attribute("Tandem", "aria-pressed") == "true"
}
