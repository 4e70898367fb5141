// When the hint shows, what a player sees of it, and tracing it.
import json
import test_tabs { BrowserTab, TestColor, css, open_blank_tab, open_tab }
import ./draft { draft_of }
import ./level { Level }
import ./levels
import ./sample_yards { delivery, kept }
import ./workshop_helpers { link_to }
import ./page_helpers { Grip, draw, hint_lines, pixels_per_centimeter }
import ./route { ride_along, stretches_of }
import ./vector { Vector }

with test_tabs

// Whether there's chalk just to the right of this place.
fn is_chalked(tab: BrowserTab, x: F64, y: F64) -> Bool {
  scale = pixels_per_centimeter(tab)
  [0.0, 6.0, 12.0].any(along => tab.color_at(css("#hint"), (x + along) * scale, y * scale).b > 210)
}

test "the hint is chalked on the first yard, and on others when it's asked for" {
  tab = open_tab("/")
  expect is_chalked(tab, 600.0, 140.0)
  tab.click("Yard 2: Swing Wide")
  expect not is_chalked(tab, 500.0, 658.0)
  tab.click("Hint")
  expect is_chalked(tab, 500.0, 658.0)
  tab.press("h")
  expect not is_chalked(tab, 500.0, 658.0)
}

test "the open yard's hint isn't offered for a tandem, which couldn't turn that tightly" {
  tab = open_tab("/")
  tab.click("Yard 12: The Open Yard")
  tab.click("Hint")
  expect is_chalked(tab, 330.0, 140.0)
  tab.click("Tandem")
  expect not is_chalked(tab, 330.0, 140.0) and tab.is_disabled("Hint")
}

// The colors that show at these places, through all of the yard's canvases.
fn colors_seen(tab: BrowserTab, places: [Vector]) -> List<TestColor> {
  (scale, layers) = (pixels_per_centimeter(tab), tab.count(css(".yard canvas")))
  places.map(place => {
    var seen = TestColor { a: 255 }
    for layer in 1..=layers {
      top = tab.color_at(css(".yard canvas:nth-of-type({layer})"), place.x * scale, place.y * scale)
      seen.r += (top.r - seen.r) * top.a / 255
      seen.g += (top.g - seen.g) * top.a / 255
      seen.b += (top.b - seen.b) * top.a / 255
    }

    seen
  })
}

test "all of the backward stretch shows once the trailer has come to the turn" {
  set_time_limit(4m)
  (width, height) = each((1280, 800), (390, 800))
  level = levels.all[10]
  tab = open_tab("/")
  tab.resize(width, height)
  tab.click("Yard 11: The Last Delivery")
  draw(tab, hint_lines(level)[0])

  places = stretches_of(level.route, level.yard)[1].points.chunks(5).map(chunk => chunk[0])
  bare = colors_seen(tab, places)
  tab.click("Hint")
  var hidden = 0
  for i, color in colors_seen(tab, places) { hidden += Int(color == bare[i]) }
  expect hidden == 0
}

fn is_pink(color: TestColor) -> Bool { color.r > color.g + 70 and color.b > color.g + 40 }
fn is_light(color: TestColor) -> Bool { min(color.r, min(color.g, color.b)) > 200 }

// Says which of the hint's marks can't be seen. A forward stretch has dashes, so it's looked at for
// the length of one and its gap, away from the lumps and the marks that are meant to be over it.
fn marks_missing(tab: BrowserTab, level: Level) -> List<Text> {
  stretches = stretches_of(level.route, level.yard)
  backward = stretches.filter(it => it.gear == :backward).flat_map(it => it.points)
  above = backward + level.yard.lumps.map(lump => lump.center)

  var missing = List<Text>()
  for i, stretch in stretches {
    inner = stretch.points[4..stretch.points.size - 20]
    is_seen = match stretch.gear {
      :backward => colors_seen(tab, inner[9..].chunks(4).map(chunk => chunk[0])).all(is_pink)
      :forward => inner.chunks(120).filter(chunk => chunk.size >= 10).all(chunk => {
        if above.any(place => place.distance_to(chunk[5]) < 35.0) { return true }
        colors = colors_seen(tab, chunk[..10])
        colors.any(is_light) and not colors.any(is_pink)
      })
    }

    if not is_seen { missing.push("{level.id}: stretch {i + 1}") }
    ring = List.filled_by(6, angle => stretch.points[0] + Vector.at_angle(F64(angle)) * 17.0)
    if colors_seen(tab, ring).all(is_pink) != (i > 0) { missing.push("{level.id}: turn {i}") }
  }

  missing
}

// The rig has been along the whole hint, so there are tracks under every mark.
test "every hint shows over its tracks, white going forward and pink going back, with rings between" {
  set_time_limit(6m)
  (width, height) = each((1280, 800), (390, 800))
  drafts = Map.of(levels.all, level => {
    var ride = ride_along(level.route, level.yard)
    ride.wind_back(ride.steps() - 50)
    (level.id, draft_of(ride))
  })

  tab = open_blank_tab()
  tab.resize(width, height)
  tab.store(:local, "drafts", json.encode(drafts))
  tab.visit("/")

  // The first yard opens with its hint on, so it comes last.
  missing = levels.all.reversed().flat_map(level => {
    tab.click(css(".wall .plain[aria-label$=\"{level.title}\"]"))
    tab.click("Hint")
    marks_missing(tab, level)
  })

  expect missing == []
}

test "a made yard's hint has the usual marks" {
  set_time_limit(2m)
  tab = open_tab(link_to(delivery()))
  tab.click("Hint")
  expect marks_missing(tab, kept(delivery()).level) == []
}

fn front_wheel(tab: BrowserTab) -> (F64, F64) {
  (ring, yard) = (tab.bounding_box(css(".handle")), tab.bounding_box(css(".yard")))
  (radius, scale) = (ring.width / 2.0, 800.0 / yard.width)
  ((ring.x + radius - yard.x) * scale, (ring.y + radius - yard.y) * scale)
}

fn trace_hint(number: Int, grip: Grip) -> List<Text> {
  level = levels.all[number - 1]
  tab = open_tab("/")
  tab.resize(390, 800)
  tab.set_reduced_motion(true)
  tab.click("Yard {number}: {level.title}")
  lines = hint_lines(level)
  match grip {
    :keeps_hold => draw(tab, lines.flat_map(line => line))
    :presses_same_spot => for line in lines { draw(tab, line) }
    :presses_wheel => for line in lines { draw(tab, [front_wheel(tab)] + line[2..]) }
  }

  tab.texts(css(".notice b, dialog h3"))
}

test "tracing the hint backs the bicycle into its bay, and earns a gilded tile" {
  set_time_limit(4m)
  expect trace_hint(9, Grip.all[each(0..3)]) == ["Gilded tile"]
}

test "tracing the hint backs the tandem into its bay, and earns a gilded tile" {
  set_time_limit(4m)
  expect trace_hint(10, Grip.all[each(0..3)]) == ["Gilded tile"]
}

test "tracing the hint backs the trailer into its bay, and earns a gilded tile" {
  set_time_limit(4m)
  expect trace_hint(11, Grip.all[each(0..3)]) == ["Gilded tile"]
}
