import test_tabs { css, open_tab }
import ./page_helpers { color_at, is_red, is_white }

with test_tabs

test "the first yard shows its lumps and its bowls where they are" {
  tab = open_tab("/")
  expect tab.texts(css("h2")) == ["The First Corner"]
  expect is_red(color_at(tab, 364.0, 555.0)) and is_red(color_at(tab, 496.0, 204.0))

  // The bowl at (255, 465) has a radius of 42.
  expect is_white(color_at(tab, 216.0, 465.0)) and not is_white(color_at(tab, 210.0, 465.0))
}
