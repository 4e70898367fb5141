// Where the notice stands.
import test_tabs { BoundingBox, BrowserTab, css, open_tab, wait }
import ./design { Design }
import ./sample_yards { corner, lump, with_piece }
import ./workshop_helpers { link_to, open_workshop }
import ./page_helpers { clean_line, distance, draw, is_in_window, notice }
import ./ride { Ride }

with test_tabs

const small_and_large: List<(Int, Int)> = [(320, 480), (390, 800), (568, 280), (1280, 800)]

// Expects the whole notice to be in view, and clear of a lump or a wheel at each of these places.
fn expect_plain(tab: BrowserTab, places: [(F64, F64)]) {
  expect notice(tab).starts_with("The gate stays shut until every lump is pressed.")
  for (width, height) in small_and_large {
    tab.resize(width, height)
    tab.scroll_by(css("html"), 0.0, -5000.0)
    (words, yard) = (tab.bounding_box(css(".notice p")), tab.bounding_box(css(".yard")))
    expect is_in_window(words, width, height) and is_in_window(yard, width, height)

    scale = yard.width / 800.0
    for (x, y) in places {
      (left, top) = (yard.x + (x - 20.0) * scale, yard.y + (y - 20.0) * scale)
      square = BoundingBox { x: left, y: top, width: 40.0 * scale, height: 40.0 * scale }
      expect not words.overlaps(square)
    }
  }
}

test "the shut gate's notice leaves the lump in yard 9's bay in sight" {
  tab = open_tab("/")
  tab.click("Yard 9: After Me")
  draw(tab, [(156.0, 510.0), (795.0, 300.0)])
  expect distance(tab) == "6.4 m"
  expect_plain(tab, [(400.0, 716.0), (763.0, 310.0)])
}

test "the shut gate's notice leaves lumps at both the top and the bottom in sight" {
  work = with_piece(with_piece(corner(), lump(:back, 400, 740)), lump(:back, 400, 60))
  expect_plain(open_workshop(work), [(400.0, 740.0), (400.0, 60.0), (763.0, 140.0)])
}

// These are on each side of the style sheet's limits too.
const windows: List<(Int, Int)> =
  small_and_large + [(360, 520), (560, 480), (568, 570), (667, 375), (720, 1000)]

fn yard_in_each_window(tab: BrowserTab) -> List<BoundingBox> {
  windows.map(((width, height)) => {
    tab.resize(width, height)
    tab.scroll_by(css("html"), 0.0, -5000.0)
    tab.bounding_box(css(".yard"))
  })
}

type Occasion = longest_stop | miss | open_gate | finish | test_ride | widest_name

// A lump or the wheel may be anywhere, so the notice has to keep off all of the yard.
test "every notice is in view whenever the whole yard is, and covers neither that nor a button" {
  set_time_limit(10m)
  occasion = Occasion.all[each(0..Occasion.all.size)]
  tab = match occasion {
    :test_ride => open_workshop(corner().with_ride(Ride(corner().layout.yard())))
    :widest_name => open_tab(link_to(corner().with_name("W".repeat(30))))
    else => open_tab("/")
  }

  tab.set_reduced_motion(true)
  if occasion == :longest_stop { tab.click("Yard 9: After Me") }
  without_notice = yard_in_each_window(tab)
  expect notice(tab) == ""
  draw(tab, match occasion {
    :longest_stop => [(156.0, 510.0), (795.0, 300.0)]
    :miss => [(400.0, 400.0)]
    :open_gate => clean_line[..7] + [(700.0, 140.0)]
    :finish | :test_ride => clean_line
    :widest_name => [(156.0, 620.0), (795.0, 620.0)]
  })

  if occasion == :finish { tab.click("Close") }
  expect notice(tab) != "" and yard_in_each_window(tab) == without_notice

  var faults = List<Text>()
  for (width, height) in windows {
    tab.resize(width, height)
    tab.scroll_by(css("html"), 0.0, -5000.0)
    for scrolled in 0..200 by 25 {
      yard = tab.bounding_box(css(".yard"))
      if yard.y < 0.0 { break }
      off_limits = [yard] + tab.bounding_boxes(css(".toolbar button, .panel button"))
      for part in tab.bounding_boxes(css(".notice > *")) {
        if not is_in_window(part, width, height) or off_limits.any(box => box.overlaps(part)) {
          faults.push("{width} by {height}, scrolled {scrolled}")
        }
      }

      tab.scroll_by(css("html"), 0.0, 25.0)
      wait(20ms)
    }
  }

  expect faults == []
}

test "the wheel's label, which may lie on a lump, goes while a notice shows" {
  tab = open_workshop(with_piece(Design(), lump(:back, 156, 470)))
  expect tab.is_visible("Drag from here")
  draw(tab, [(400.0, 100.0)])
  expect notice(tab) != "" and not tab.is_visible("Drag from here")
}
