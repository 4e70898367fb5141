import test_tabs { BrowserTab, css, open_tab }
import ./page_helpers { clean_line, distance, draw, point_at }

with test_tabs

// What the page shows of the ride, including exactly where its front wheel is.
fn ride_shown(tab: BrowserTab) -> List<Text> {
  style = tab.attribute(css(".handle"), "style") else panic("the ring is placed by its style")
  var shown = tab.texts(css(`.scorecard b, .notice p, .segmented [aria-pressed="true"]`))
  for property in style.split(';') { shown.push(property.trim()) }
  shown.sorted()
}

type Move = line(List<(F64, F64)>) | keys(Text) | button(Text)

test "whatever the last move was, the ride outlasts a reload and a visit to another yard" {
  set_time_limit(6m)
  onward = Move.line([(290.0, 140.0), (450.0, 200.0)])
  endings: List<List<Move>> = [
    [onward],
    [:line([(290.0, 140.0), (450.0, 10.0)])],
    [:line([(200.0, 140.0)])],
    [:keys("right"), :keys("up")],
    [:keys("down")],
    [:keys("backspace")],
    [:button("Start over")],
    [onward, :button("Undo")],
    [:button("Undo"), :button("Redo")],
    [:button("Tandem")],
    [:button("Trailer"), :keys("up")],
  ]

  tab = open_tab("/")
  tab.resize(390, 800)
  tab.click("Yard 12: The Open Yard")
  draw(tab, [(156.0, 140.0), (300.0, 140.0)])
  for move in endings[each(0..endings.size)] {
    match move {
      :line(places) => draw(tab, places)
      :keys(keys) => tab.press(keys)
      :button(label) => tab.click(label)
    }
  }

  left = ride_shown(tab)
  tab.reload()
  tab.click("Yard 12: The Open Yard")
  expect ride_shown(tab) == left
  tab.click("Yard 1: The First Corner")
  tab.press("up")
  tab.click("Yard 12: The Open Yard")
  expect ride_shown(tab) == left
}

test "a line that's still being drawn is kept on leaving its yard" {
  tab = open_tab("/")
  point_at(tab, 156.0, 620.0)
  tab.pointer_down()
  point_at(tab, 467.0, 620.0)
  tab.press_in("Yard 2: Swing Wide", "enter")
  tab.pointer_up()
  expect distance(tab) == "0.0 m"
  tab.click("Yard 1: The First Corner")
  expect distance(tab) == "3.0 m"
}

test "a yard whose ride has finished begins afresh" {
  tab = open_tab("/")
  draw(tab, clean_line[..5])
  draw(tab, [(416.0, 240.0), (447.0, 170.0), (502.0, 140.0), (795.0, 140.0)])
  tab.click("Next yard")
  tab.click("Yard 1: The First Corner")
  expect distance(tab) == "0.0 m"
}

test "two tabs keep each other's rides, and one that only looks at a yard changes nothing" {
  (first, second) = (open_tab("/"), open_tab("/"))
  first.press("up")
  second.click("Yard 2: Swing Wide")
  for _ in 0..2 { second.press("up") }
  first.reload()
  expect distance(first) == "0.1 m"

  second.click("Yard 1: The First Corner")
  for _ in 0..2 { first.press("up") }
  second.click("Yard 2: Swing Wide")
  first.reload()
  expect distance(first) == "0.3 m" and distance(second) == "0.2 m"
}

test "a ride outlasts a visit to another yard even when nothing can be saved" {
  tab = open_tab("/")
  tab.set_storage_full(true)
  tab.press("up")
  tab.press_in("Yard 2: Swing Wide", "enter")
  tab.press_in("Yard 1: The First Corner", "enter")
  expect distance(tab) == "0.1 m"
}

test "a damaged draft costs neither the page nor its wall" {
  tab = open_tab("/")
  draw(tab, clean_line)
  tab.store(:local, "drafts", `{"swing-wide":{"rig":"bicycle","headings":[0,-1.8e16]}}`)
  tab.reload()
  tab.press("up")
  expect distance(tab) == "0.1 m" and tab.is_visible("1 of 12 tiles")
}

test "an unfinished ride is still there after a look at another yard, and after a reload" {
  tab = open_tab("/")
  draw(tab, [(156.0, 620.0), (467.0, 620.0)])
  tab.click("Yard 2: Swing Wide")
  tab.click("Yard 1: The First Corner")
  after_a_look = distance(tab)
  tab.reload()
  expect (after_a_look, distance(tab)) == ("3.0 m", "3.0 m")
}
