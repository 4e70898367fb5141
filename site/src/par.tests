// A maker's own par, from the page's side.
import test_tabs { css }
import ./made_helpers { corner, enter, open_workshop, set, toast, work_in }
import ./page_helpers { distance }

with test_tabs

test "a par that isn't whole meters from 1 to 99 gives its reason, and changes nothing" {
  tab = open_workshop(corner().with_par(20))
  for typed in ["0", "100", "-5", "12.5", "ten", "1e"] {
    enter(tab, "Par", typed)
    expect toast(tab) == "Par has to be a whole number of meters from 1 to 99, or blank."
    expect tab.value("Par") == "20" and work_in(tab) == corner().with_par(20)
    expect distance(tab) == "9.9 m" and tab.is_disabled("Undo")
  }
}

test "Undo and Redo cover setting and clearing the par, and the test ride stays" {
  tab = open_workshop(corner().with_par(20))
  for typed in ["99", ""] { enter(tab, "Par", typed) }
  expect toast(tab) == "" and work_in(tab) == corner()

  var seen = List<Text>()
  for button in ["Undo", "Undo", "Redo", "Redo"] {
    tab.click(button)
    seen.push("{tab.value("Par")}, {distance(tab)}")
  }

  expect seen == ["99, 9.9 m", "20, 9.9 m", "99, 9.9 m", ", 9.9 m"]
}

test "the par outlasts a reload, a new rig and a ride, even if it's the usual one" {
  (tab, par) = (open_workshop(corner()), each("20", "11"))
  enter(tab, "Par", par)
  tab.reload()
  tab.click("Make a yard")
  expect tab.value("Par") == par and distance(tab) == "9.9 m"
  tab.click("Tandem")
  expect tab.value("Par") == par and distance(tab) == "0.0 m"
  tab.press("up")
  tab.type("Name", "Ours")
  expect tab.value("Par") == par and distance(tab) == "0.1 m"
}

test "a par that's shorter than the test ride is taken, but the yard can't be kept with it" {
  tab = open_workshop(corner())
  set(tab, "Par", 9)
  expect toast(tab) == "" and tab.value("Par") == "9" and tab.is_disabled("Keep this yard")
  expect tab.texts(css(".needs li"))
    == ["a shorter test ride or a higher par, so that both stars can be won"]
  expect tab.texts(css(".mark.lost")) == ["No longer than 9 m 9.9 m"]

  for (par, limit) in [(10, 10), (99, 40)] {
    set(tab, "Par", par)
    expect tab.is_enabled("Keep this yard") and tab.count(css(".needs li, .mark.lost")) == 0
    expect tab.is_visible("No longer than {limit} m")
  }
}

test "the par can be read and set on a phone" {
  tab = open_workshop(corner())
  tab.resize(390, 800)
  tab.tap("Par")
  set(tab, "Par", 20)
  expect tab.value("Par") == "20" and work_in(tab).par == 20
  expect not tab.overflows_horizontally(css("html")) and not tab.overflows_horizontally("Par")
  expect not tab.bounding_box("Par").overlaps(tab.bounding_box("Name"))
}
