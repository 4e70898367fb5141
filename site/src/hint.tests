// What a player sees of the hint.
import test_tabs { BrowserTab, TestColor, css, open_tab }
import ./levels
import ./page_helpers { draw, hint_lines, pixels_per_centimeter }
import ./route { stretches_of }
import ./vector { Vector }

with test_tabs

// The colors that show at these places, through all of the yard's canvases.
fn colors_seen(tab: BrowserTab, places: [Vector]) -> List<TestColor> {
  (scale, layers) = (pixels_per_centimeter(tab), tab.count(css(".yard canvas")))
  places.map(place => {
    var seen = TestColor { a: 255 }
    for layer in 1..=layers {
      top = tab.color_at(css(".yard canvas:nth-of-type({layer})"), place.x * scale, place.y * scale)
      seen.r += (top.r - seen.r) * top.a / 255
      seen.g += (top.g - seen.g) * top.a / 255
      seen.b += (top.b - seen.b) * top.a / 255
    }

    seen
  })
}

test "all of the backward stretch shows once the trailer has come to the turn" {
  set_time_limit(4m)
  (width, height) = each((1280, 800), (390, 800))
  level = levels.all[10]
  tab = open_tab("/")
  tab.resize(width, height)
  tab.click("Yard 11: The Last Delivery")
  draw(tab, hint_lines(level)[0])

  places = stretches_of(level.route, level.yard)[1].points.chunks(5).map(chunk => chunk[0])
  bare = colors_seen(tab, places)
  tab.click("Hint")
  var hidden = 0
  for i, color in colors_seen(tab, places) { hidden += Int(color == bare[i]) }
  expect hidden == 0
}
