import test_tabs { BrowserTab, css, open_tab, wait }
import ./page_helpers { distance, draw, hold, notice, point_at, scores }

with test_tabs

test "the keys steer left onto the first lump" {
  tab = open_tab("/")
  for _ in 0..4 { tab.press("left") }
  for _ in 0..6 { tab.press("up") }
  for _ in 0..3 { tab.press("right") }
  for _ in 0..29 { tab.press("up") }
  expect scores(tab) == ["1 of 2", "Smudged", "3.5 m"]
}

test "the keys can't steer beyond the limit, and a held key is one move" {
  tab = open_tab("/")
  for _ in 0..15 { tab.press("left") }
  hold(tab, "up", 5)
  expect distance(tab) == "0.5 m" and notice(tab) == ""
  tab.click("Undo")
  expect distance(tab) == "0.0 m"
}

test "a stopped ride can't be pedaled until some of it is rubbed out" {
  tab = open_tab("/")
  draw(tab, [(156.0, 620.0), (400.0, 620.0), (400.0, 750.0)])
  tab.press("up")
  expect distance(tab) == "2.5 m" and tab.is_visible(css(".notice b"))
  tab.press("backspace")
  expect distance(tab) == "2.4 m" and notice(tab) == ""
}

// Draws 3 m of line in one move, and doesn't wait for the wheel to catch up.
fn flick(tab: BrowserTab) {
  point_at(tab, 156.0, 620.0)
  tab.pointer_down()
  point_at(tab, 467.0, 620.0)
  tab.pointer_up()
  expect distance(tab) != "3.0 m"
}

test "pedaling just after a quick line goes on from that line's end" {
  tab = open_tab("/")
  flick(tab)
  tab.press("up")
  wait(400ms)
  expect distance(tab) == "3.1 m"
}

// The ride's length after a quick line and then `act`, and after each of an Undo and two Redos.
fn lengths_after(tab: BrowserTab, pause: Duration?, act: fn()) -> List<Text> {
  flick(tab)
  if pause is some(time) { wait(time) }
  act()
  wait(400ms)
  [distance(tab)] + ["ctrl+z", "ctrl+shift+z", "ctrl+shift+z"].map(keys => {
    tab.press(keys)
    distance(tab)
  })
}

test "every key does the same whether or not the wheel has caught up with the line" {
  set_time_limit(6m)
  hasty = every_command.map(command => command.keys.replace("mod", "ctrl")).filter(keys => {
    (at_once, later) = (open_tab("/", browser: "{keys} 1"), open_tab("/", browser: "{keys} 2"))
    differs = lengths_after(at_once, none, () => at_once.press(keys))
      != lengths_after(later, 400ms, () => later.press(keys))
    for tab in [at_once, later] { tab.close() }
    differs
  })

  expect hasty == []
}
