import test_tabs { BrowserTab, css, open_tab, wait }
import ./page_helpers {
  color_at, distance, draw, is_blue, is_red, notice, point_at, scores, slide_to, touch,
}
import ./sample_yards { corner }
import ./workshop_helpers { open_workshop }

with test_tabs

// In the first yard, the back wheel starts at (46, 620) and the front at (156, 620). The front
// wheel rests 15 or 16 cm short of a line's end.

test "a line leads the front wheel, and each wheel leaves its own track" {
  tab = open_tab("/")
  expect tab.is_visible("Drag from here") and scores(tab) == ["0 of 2", "Clean", "0.0 m"]
  draw(tab, [(156.0, 620.0), (467.0, 620.0)])
  expect distance(tab) == "3.0 m" and not tab.is_visible("Drag from here")

  // Only the back wheel has been left of x = 156.
  start = List.filled_by(10, i => color_at(tab, 80.0 + F64(i), 620.0))
  expect start.any(is_red) and not start.any(is_blue)
}

test "the back wheel cuts the corner through a lump that the front wheel went around" {
  tab = open_tab("/")
  draw(tab, [(156.0, 620.0), (330.0, 620.0), (385.0, 590.0), (416.0, 535.0), (416.0, 300.0)])
  expect scores(tab)[..2] == ["1 of 2", "Clean"]
  corner = List.filled_by(10, i => color_at(tab, 396.0 + F64(i) * 0.5, 568.0 - F64(i) * 0.9))
  expect corner.any(is_blue) and not corner.any(is_red)
}

// Whether a dark ring passes over the top of the lump that's here.
fn is_ringed(tab: BrowserTab, x: F64, y: F64) -> Bool {
  colors = [-6.0, -2.0, 2.0, 6.0].map(along => color_at(tab, x + along, y - 26.6))
  colors.any(color => color.a > 150 and color.r < 90)
}

test "the front wheel smudges the back wheel's lump, which still counts when that gets there" {
  tab = open_tab("/")
  expect not is_ringed(tab, 364.0, 542.0)
  draw(tab, [(156.0, 620.0), (380.0, 536.0)])
  expect scores(tab)[..2] == ["0 of 2", "Smudged"]
  draw(tab, [(366.0, 541.0), (516.0, 485.0)])
  expect scores(tab)[..2] == ["1 of 2", "Smudged"]
  expect is_ringed(tab, 364.0, 542.0) and not is_ringed(tab, 496.0, 191.0)
}

test "a ride that goes over par loses that star" {
  tab = open_tab("/")
  tab.click("Yard 9: After Me")
  draw(tab, [156.0, 591.0, 181.0, 591.0, 181.0].map(x => (x, 510.0)))
  expect distance(tab) == "15.6 m" and tab.count(css(".lost")) == 0
  draw(tab, [(196.0, 510.0), (591.0, 510.0)])
  expect tab.texts(css(".lost")) == ["No longer than 19 m 19.4 m"]
}

test "a square corner stops the ride, and a press on the track goes on from there" {
  tab = open_tab("/")
  draw(tab, [(156.0, 620.0), (400.0, 620.0), (400.0, 750.0)])
  expect tab.texts(css(".notice b")) == ["Too sharp! The handlebars only turn 60°."]
  expect distance(tab) == "2.5 m"
  draw(tab, [(252.0, 620.0)])
  expect notice(tab) == "" and distance(tab) == "1.0 m"
}

test "a drawn corner of 70 degrees is rounded off, and one of 90 is too sharp" {
  (end, reason) =
    each(((434.2, 526.0), ""), ((400.0, 520.0), "Too sharp! The handlebars only turn 60°."))

  tab = open_tab("/")
  draw(tab, [(156.0, 620.0), (400.0, 620.0), end])
  expect tab.texts(css(".notice b")).join("") == reason
}

test "a bowl stops the ride" {
  tab = open_tab("/")
  draw(tab, [(156.0, 620.0), (700.0, 620.0)])
  expect tab.texts(css(".notice b")) == ["Crunch! The front wheel hit a bowl."]
  expect distance(tab) == "3.8 m"
}

test "a line that begins away from the wheel moves nothing, and the page says where to begin" {
  tab = open_tab("/")
  draw(tab, [(400.0, 400.0), (500.0, 400.0)])
  expect notice(tab) == "Start your line at the blue front wheel, or on its track."
  expect distance(tab) == "0.0 m"
}

test "the wheel doesn't follow a pointer that has let go" {
  tab = open_tab("/")
  draw(tab, [(156.0, 620.0), (267.0, 620.0)])
  point_at(tab, 400.0, 620.0)
  wait(400ms)
  expect distance(tab) == "1.0 m"
}

test "a second finger is ignored, and a touch that's interrupted can be taken up again" {
  tab = open_tab("/")
  tab.resize(390, 800)
  touch(tab, 156.0, 620.0)
  slide_to(tab, 367.0, 620.0)
  touch(tab, 200.0, 620.0, finger: 2)
  slide_to(tab, 200.0, 100.0, finger: 2)
  tab.cancel_touch()
  wait(400ms)
  expect distance(tab) == "2.0 m" and notice(tab) == ""
  draw(tab, [(352.0, 620.0), (467.0, 620.0)])
  expect distance(tab) == "3.0 m"
}

test "each wheel has its own tally, and a trailer's lump counts only in the trailer's" {
  tab = open_tab("/")
  tab.click("Yard 7: The Hanger-On")
  draw(tab, [
    (246.0, 390.0), (301.0, 375.0), (341.0, 335.0), (356.0, 260.0), (400.0, 154.0), (470.0, 114.0),
  ])
  expect tab.texts(css(".scorecard li"))[..2]
    == ["Lumps for the front wheel 0 of 1", "Lumps for the trailer 1 of 3"]
}

test "pushing the front wheel backward reverses, but only in a yard that allows it" {
  tab = open_tab("/")
  draw(tab, [(156.0, 620.0), (367.0, 620.0), (237.0, 620.0)])
  expect tab.texts(css(".notice b")) == ["There’s no reversing in this yard."]
  tab.click("Yard 9: After Me")
  draw(tab, [(156.0, 510.0), (367.0, 510.0), (237.0, 510.0)])
  tab.press("down")
  expect notice(tab) == "" and distance(tab) == "3.1 m"

  // The front wheel is back at x = 242, so this is its mudguard.
  expect is_blue(color_at(tab, 254.0, 510.0))
}

test "a lump is flattened as it's pressed, and the gate opens after the last" {
  tab = open_tab("/")
  draw(tab, page_helpers.clean_line[..5])
  expect color_at(tab, 352.0, 532.0).a < 200 and color_at(tab, 500.0, 204.0).a == 255
  expect notice(tab) == "" and color_at(tab, 788.0, 110.0).r < 100
  expect tab.count(css(".scorecard .done")) == 0

  draw(tab, [(416.0, 240.0), (447.0, 170.0), (502.0, 140.0), (700.0, 140.0)])
  expect color_at(tab, 500.0, 204.0).a < 200
  expect notice(tab) == "The gate is open. Ride out to make your tile."
  expect color_at(tab, 788.0, 110.0).r > 200
  expect tab.texts(css(".scorecard .done")) == ["2 of 2"]
}

test "steering turns the front wheel, and leaves the frame where it is" {
  tab = open_tab("/")
  frame = color_at(tab, 120.0, 620.0)
  expect frame.a == 255 and not is_blue(color_at(tab, 166.0, 610.0))
  for _ in 0..9 { tab.press("left") }
  expect color_at(tab, 120.0, 620.0) == frame and is_blue(color_at(tab, 166.0, 610.0))
}

test "a made yard has none of the puddles of the first yard, whose ground it shares" {
  tab = open_workshop(corner())
  tab.click("Keep this yard")
  clay = tab.color_at(css("#ground"), 109.0, 470.0)
  tab.click("Yard 1: The First Corner")
  puddle = tab.color_at(css("#ground"), 109.0, 470.0)
  expect clay.r - clay.b > 40 and puddle.r - puddle.b < 30
}
