// Numbers that are typed in the workshop, and the press that comes straight after.
import test_tabs { BrowserTab, css }
import ./design { Design }
import ./made_helpers { corner, lump, open_workshop, shelved, toast, work_in }

with test_tabs

type Hand = mouse | finger

fn press(tab: BrowserTab, hand: Hand, button: Str) {
  if hand == :mouse { tab.click(button) } else { tab.tap(button) }
}

const bad_par = "Par has to be a whole number of meters from 1 to 99, or blank."
const bad_opening = "The entrance and the gate have to be 100 to 700 cm down."

test "Keep, straight from a refused entry, only gives the reason, and the next press keeps" {
  set_time_limit(4m)
  entries: List<(Text, Text, Text)> = [
    ("Par", "10.5", bad_par),
    ("Par", "100", bad_par),
    ("Gate", "50", bad_opening),
    ("Gate", "150.5", "“Gate” has to be a whole number of centimeters."),
    ("Gate", "", "“Gate” has to be a whole number of centimeters."),
    ("Entrance", "800", bad_opening),
  ]

  (field, typed, reason) = entries[each(0..entries.size)]
  (tab, hand) = (open_workshop(corner()), each(Hand.mouse, Hand.finger))
  tab.type(field, typed)
  press(tab, hand, "Keep this yard")
  expect tab.has_text(css(".toast"), reason) and shelved(tab) == [] and work_in(tab) == corner()

  press(tab, hand, "Keep this yard")
  expect tab.is_visible("No longer than 11 m") and tab.count(css(".toast")) == 1
  tab.click("Edit a copy")
  expect shelved(tab) == ["My Corner"] and work_in(tab) == corner()
}

test "a good par needs just one press" {
  tab = open_workshop(corner())
  tab.type("Par", "20")
  press(tab, each(Hand.mouse, Hand.finger), "Keep this yard")
  expect shelved(tab) == ["My Corner"] and tab.is_visible("No longer than 20 m")
}

test "a fraction in Across lays nothing, and a whole number lays the lump at one press" {
  (tab, hand) = (open_workshop(Design()), each(Hand.mouse, Hand.finger))
  tab.click("Lump")
  tab.type("Across", "300.5")
  press(tab, hand, "Lay it here")
  expect toast(tab) == "“Across” has to be a whole number of centimeters."
  expect work_in(tab) == Design()

  tab.type("Across", "300")
  press(tab, hand, "Lay it here")
  expect work_in(tab).layout.pieces == [lump(:back, 300, 200)]
}
