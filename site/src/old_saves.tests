// What was saved before a yard's lumps and bowls moved still has to open.
import json
import test_tabs { css, open_blank_tab }
import ./draft { draft_of }
import ./level { Level, bowl, lump }
import ./levels
import ./page_helpers { colors_from, distance, is_ivory, notice }
import ./route { ride_along }
import ./tile { pressed_from }
import ./yard { Yard }

with test_tabs

const old_level = Level {
  ..levels.all[10],
  par_meters: 21,
  yard: Yard {
    ..levels.all[10].yard,
    lumps: [
      lump(:trailer, 403, 719), lump(:front, 640, 350), lump(:front, 368, 187),
      lump(:trailer, 440, 201),
    ],
    bowls: [
      bowl(305, 735, 32), bowl(310, 660, 26), bowl(495, 735, 32), bowl(520, 660, 26),
      bowl(480, 290, 32), bowl(180, 330, 44), bowl(690, 580, 38), bowl(150, 130, 30),
    ],
  },
  route: [
    :straight(210), :left(180, 110), :straight(150), :turn_back(165), :right(255, 95),
    :straight(60), :turn_back(145), :left(120, 55), :straight(100), :right(170, 135),
    :straight(230),
  ],
}

test "a tile from an earlier layout keeps its tracks and its stars" {
  ride = ride_along(old_level.route, old_level.yard)
  tile = pressed_from(ride, old_level) else panic("the route finishes")
  saved = `{"tiles":{"last-delivery":` + json.encode(tile) + `}}`
  tab = open_blank_tab()
  tab.set_reduced_motion(true)
  tab.store(:local, "wall", saved)
  tab.visit("/")
  tab.click("Yard 11: The Last Delivery")
  tab.click("See tile")
  expect tab.texts(css("dialog h3, dialog .mark:not(.lost)"))
    == ["Gilded tile", "No wheel on another’s lump Clean", "No longer than 21 m 19.5 m"]
  expect tab.stored(:local, "wall") == saved

  // Only the old route took the trailer this far down.
  expect colors_from(tab, 402.0, 700.0).any(is_ivory)
}

test "an unfinished ride from an earlier layout opens as far as a bowl that's now in its way" {
  var ride = ride_along(old_level.route, old_level.yard)
  (steps, length, is_stopped) = each((400, "8.0 m", false), (700, "10.7 m", true))
  ride.wind_back(steps)
  tab = open_blank_tab()
  tab.store(:local, "drafts", `{"last-delivery":` + json.encode(draft_of(ride)) + `}`)
  tab.visit("/")
  tab.click("Yard 11: The Last Delivery")
  expect distance(tab) == length and notice(tab).starts_with("Crunch!") == is_stopped
  tab.press("backspace")
  expect distance(tab) != length and notice(tab) == ""
}
