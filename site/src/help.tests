import test_tabs { css, open_tab }
import ./page_helpers { distance }

with test_tabs

test "the help explains the hint's marks" {
  tab = open_tab("/")
  tab.click("Help")
  expect tab.has_text(css("dialog"), "backward along its solid pink line")
  expect tab.has_text(css("dialog"), "A pink ring marks each place to turn back.")
}

test "the help explains making, keeping and sharing a yard" {
  tab = open_tab("/")
  tab.click("Help")
  for words in ["up to 12 lumps and 20 bowls", "within 40 m", "holds 24 yards", "Copy link"] {
    expect tab.has_text(css("dialog"), words)
  }
}

test "the help explains the Par field" {
  tab = open_tab("/")
  tab.click("Help")
  for words in [
    "whole meters from 1 to 99",
    "blank for the usual par",
    "shorter than its test ride",
  ] {
    expect tab.has_text(css("dialog"), words)
  }
}

test "the keys don't ride while the help is open" {
  tab = open_tab("/")
  tab.click("Help")
  expect tab.is_visible("Steer left")
  tab.press("up")
  tab.press("escape")
  tab.press("up")
  expect distance(tab) == "0.1 m"
}
