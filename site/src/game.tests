import test_tabs { BrowserTab, css, open_tab }
import ./page_helpers { draw }

with test_tabs

// What the page shows of the ride, including exactly where its front wheel is.
fn ride_shown(tab: BrowserTab) -> (List<Text>, Text?) {
  (
    tab.texts(css(`.scorecard b, .notice p, .segmented [aria-pressed="true"]`)),
    tab.attribute(css(".handle"), "style"),
  )
}

type Move = line(List<(F64, F64)>) | keys(Text) | button(Text)

test "whatever the last move was, the ride outlasts a reload and a visit to another yard" {
  set_time_limit(6m)
  onward = Move.line([(290.0, 140.0), (450.0, 200.0)])
  endings: List<List<Move>> = [
    [onward],
    [:line([(290.0, 140.0), (450.0, 10.0)])],
    [:line([(200.0, 140.0)])],
    [:keys("right"), :keys("up")],
    [:keys("down")],
    [:keys("backspace")],
    [:button("Start over")],
    [onward, :button("Undo")],
    [:button("Undo"), :button("Redo")],
    [:button("Tandem")],
    [:button("Trailer"), :keys("up")],
  ]

  tab = open_tab("/")
  tab.resize(390, 800)
  tab.click("Yard 12: The Open Yard")
  draw(tab, [(156.0, 140.0), (300.0, 140.0)])
  for move in endings[each(0..endings.size)] {
    match move {
      :line(places) => draw(tab, places)
      :keys(keys) => tab.press(keys)
      :button(label) => tab.click(label)
    }
  }

  left = ride_shown(tab)
  tab.reload()
  tab.click("Yard 12: The Open Yard")
  expect ride_shown(tab) == left
  tab.click("Yard 1: The First Corner")
  tab.press("up")
  tab.click("Yard 12: The Open Yard")
  expect ride_shown(tab) == left
}
