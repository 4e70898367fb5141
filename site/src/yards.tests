import test_tabs { css, open_tab }
import ./page_helpers { distance, draw, is_in_view }
import ./sample_yards { corner }
import ./workshop_helpers { link_to }

with test_tabs

test "choosing the yard that's open doesn't wipe its ride" {
  tab = open_tab("/")
  draw(tab, [(156.0, 620.0), (267.0, 620.0)])
  tab.click("Yard 1: The First Corner")
  expect distance(tab) == "1.0 m"
}

test "the page fits a phone, where choosing a yard brings it into view" {
  tab = open_tab("/")
  tab.resize(320, 560)
  tab.click("Yard 12: The Open Yard")
  yard = tab.bounding_box(css(".yard"))
  expect yard.y >= 0.0 and yard.y + yard.height <= 560.0
  expect not tab.overflows_horizontally(css("html"))
}

test "on the smallest phone, each way into the workshop or a made yard brings it into view" {
  set_time_limit(2m)
  tab = open_tab(link_to(corner()))
  tab.resize(320, 480)
  for (button, title) in [
    ("Make a yard", "The Workshop"),
    ("My Corner", "My Corner"),
    ("Edit a copy", "The Workshop"),
    ("Keep this yard", "My Corner"),
  ] {
    tab.scroll_by(css("html"), 0.0, 5000.0)
    expect not is_in_view(tab, css(".yard"), 320, 480)
    tab.click(button)
    expect tab.texts(css("h2")) == [title] and is_in_view(tab, css(".yard"), 320, 480)
  }
}
