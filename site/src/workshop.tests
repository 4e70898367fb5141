import test_tabs { css, open_tab }
import ./sample_yards { corner }
import ./workshop_helpers { open_workshop, set }
import ./page_helpers { clean_line, distance, draw, notice }

with test_tabs

test "the workshop begins empty" {
  tab = open_tab("/")
  tab.click("Make a yard")
  expect ["Name", "Par", "Entrance", "Gate"].map(field => tab.value(field))
    == ["", "", "400", "400"]
  expect tab.attribute("Bicycle", "aria-pressed") == "true" and not tab.is_checked("Reversing")
  expect distance(tab) == "0.0 m" and notice(tab) == "" and tab.is_disabled("Hint")
}

test "a test ride hangs no tile, and the work outlasts a reload and a visit to another yard" {
  tab = open_tab("/")
  tab.click("Make a yard")
  set(tab, "Entrance", 620)
  set(tab, "Gate", 140)
  tab.type("Name", "My Corner")
  draw(tab, clean_line)
  expect distance(tab) == "9.9 m" and tab.count(css("dialog")) == 0

  tab.click("Yard 2: Swing Wide")
  expect distance(tab) == "0.0 m" and tab.is_disabled("Undo")
  for _ in 0..2 {
    tab.click("Make a yard")
    expect distance(tab) == "9.9 m" and tab.value("Name") == "My Corner"
    tab.reload()
  }

  expect tab.stored_keys(:local) == ["workshop"]
}

test "typing a name doesn't work the keys" {
  tab = open_workshop(corner())
  for key in ["r", "backspace"] { tab.press_in("Name", key) }
  expect distance(tab) == "9.9 m"
}

test "no run of clicks and keys breaks the workshop" {
  set_time_limit(4m)
  tab = open_workshop(corner())
  tab.click(each("Ride", "Lump", "Bowl", "Move"))
  tab.run_random_steps(30)
}
