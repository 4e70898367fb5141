// Yards that were kept or shared before a maker could choose the par. The files in before_par/ are
// what that version of the page saved and copied, so they mustn't be written again.
import test_tabs { css, open_blank_tab, open_tab }
import ./workshop_helpers { shelved }
import ./page_helpers { distance }

with test_tabs

const old_shelf: Str = embed "before_par/shelf.json"
const old_drafts: Str = embed "before_par/drafts.json"
const old_work: Str = embed "before_par/workshop.json"
const old_fragment: Str = embed "before_par/link.txt"

test "a yard that was kept before has the same par, tile, unfinished ride and link" {
  tab = open_blank_tab()
  tab.store(:local, "shelf", old_shelf)
  tab.store(:local, "drafts", old_drafts)
  tab.visit("/")
  tab.click("My Corner")
  expect tab.is_visible("No longer than 11 m") and distance(tab) == "2.0 m"
  expect tab.name_of(css(".shelf canvas")) == "Gilded tile of My Corner"
  tab.click("Copy link")
  expect tab.value("Link").cut('#').1 == old_fragment

  tab.visit("/#{old_fragment}")
  expect shelved(tab) == ["My Corner"] and distance(tab) == "2.0 m"
  expect tab.stored(:local, "shelf") == old_shelf and tab.stored(:local, "drafts") == old_drafts
}

test "a link that was shared before opens with the same par in a fresh browser" {
  tab = open_tab("/#{old_fragment}")
  expect shelved(tab) == ["My Corner"] and tab.is_visible("No longer than 11 m")
}

test "work that was left in the workshop is still there, with Par blank" {
  tab = open_blank_tab()
  tab.store(:local, "workshop", old_work)
  tab.visit("/")
  tab.click("Make a yard")
  expect tab.value("Name") == "Half Done" and tab.value("Par") == "" and distance(tab) == "0.1 m"
  expect tab.attribute("Tandem", "aria-pressed") == "true"
}
