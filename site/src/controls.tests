import test_tabs { BrowserTab, css, open_tab, wait }
import ./page_helpers { distance, draw, hold, notice, pixels_per_centimeter, point_at, scores }

with test_tabs

test "the keys steer left onto the first lump" {
  tab = open_tab("/")
  for _ in 0..4 { tab.press("left") }
  for _ in 0..6 { tab.press("up") }
  for _ in 0..3 { tab.press("right") }
  for _ in 0..29 { tab.press("up") }
  expect scores(tab) == ["1 of 2", "Smudged", "3.5 m"]
}

test "the keys can't steer beyond the limit, and a held key is one move" {
  tab = open_tab("/")
  for _ in 0..15 { tab.press("left") }
  hold(tab, "up", 5)
  expect distance(tab) == "0.5 m" and notice(tab) == ""
  tab.click("Undo")
  expect distance(tab) == "0.0 m"
}

test "a stopped ride can't be pedaled until some of it is rubbed out" {
  tab = open_tab("/")
  draw(tab, [(156.0, 620.0), (400.0, 620.0), (400.0, 750.0)])
  tab.press("up")
  expect distance(tab) == "2.5 m" and tab.is_visible(css(".notice b"))
  tab.press("backspace")
  expect distance(tab) == "2.4 m" and notice(tab) == ""
}

// Whether there's chalk just to the right of this place.
fn is_chalked(tab: BrowserTab, x: F64, y: F64) -> Bool {
  scale = pixels_per_centimeter(tab)
  [0.0, 6.0, 12.0].any(along => tab.color_at(css("#hint"), (x + along) * scale, y * scale).b > 210)
}

test "the hint is chalked on the first yard, and on others when it's asked for" {
  tab = open_tab("/")
  expect is_chalked(tab, 600.0, 140.0)
  tab.click("Yard 2: Swing Wide")
  expect not is_chalked(tab, 500.0, 658.0)
  tab.click("Hint")
  expect is_chalked(tab, 500.0, 658.0)
  tab.press("h")
  expect not is_chalked(tab, 500.0, 658.0)
}

test "the help explains the hint's marks" {
  tab = open_tab("/")
  tab.click("Help")
  expect tab.has_text(css("dialog"), "backward along its solid pink line")
  expect tab.has_text(css("dialog"), "A pink ring marks each place to turn back.")
}

test "the help explains making, keeping and sharing a yard" {
  tab = open_tab("/")
  tab.click("Help")
  for words in ["up to 12 lumps and 20 bowls", "within 40 m", "holds 24 yards", "Copy link"] {
    expect tab.has_text(css("dialog"), words)
  }
}

test "the help explains the Par field" {
  tab = open_tab("/")
  tab.click("Help")
  for words in [
    "whole meters from 1 to 99",
    "blank for the usual par",
    "shorter than its test ride",
  ] {
    expect tab.has_text(css("dialog"), words)
  }
}

test "the keys don't ride while the help is open" {
  tab = open_tab("/")
  tab.click("Help")
  expect tab.is_visible("Steer left")
  tab.press("up")
  tab.press("escape")
  tab.press("up")
  expect distance(tab) == "0.1 m"
}

test "the open yard's hint isn't offered for a tandem, which couldn't turn that tightly" {
  tab = open_tab("/")
  tab.click("Yard 12: The Open Yard")
  tab.click("Hint")
  expect is_chalked(tab, 330.0, 140.0)
  tab.click("Tandem")
  expect not is_chalked(tab, 330.0, 140.0) and tab.is_disabled("Hint")
}

test "sound stays off after a reload" {
  tab = open_tab("/")
  expect tab.attribute("Sound", "aria-pressed") == "true"
  tab.click("Sound")
  tab.reload()
  expect tab.attribute("Sound", "aria-pressed") == "false"
}

// Draws 3 m of line in one move, and doesn't wait for the wheel to catch up.
fn flick(tab: BrowserTab) {
  point_at(tab, 156.0, 620.0)
  tab.pointer_down()
  point_at(tab, 467.0, 620.0)
  tab.pointer_up()
  expect distance(tab) != "3.0 m"
}

test "pedaling just after a quick line goes on from that line's end" {
  tab = open_tab("/")
  flick(tab)
  tab.press("up")
  wait(400ms)
  expect distance(tab) == "3.1 m"
}

// The ride's length after a quick line and then `act`, and after each of an Undo and two Redos.
fn lengths_after(tab: BrowserTab, pause: Duration?, act: fn()) -> List<Text> {
  flick(tab)
  if pause is some(time) { wait(time) }
  act()
  wait(400ms)
  [distance(tab)] + ["ctrl+z", "ctrl+shift+z", "ctrl+shift+z"].map(keys => {
    tab.press(keys)
    distance(tab)
  })
}

test "every key does the same whether or not the wheel has caught up with the line" {
  set_time_limit(6m)
  hasty = every_command.map(command => command.keys.replace("mod", "ctrl")).filter(keys => {
    (at_once, later) = (open_tab("/", browser: "{keys} 1"), open_tab("/", browser: "{keys} 2"))
    differs = lengths_after(at_once, none, () => at_once.press(keys))
      != lengths_after(later, 400ms, () => later.press(keys))
    for tab in [at_once, later] { tab.close() }
    differs
  })

  expect hasty == []
}
