// Where the notice stands.
import test_tabs { BoundingBox, BrowserTab, css, open_tab }
import ./made_helpers { corner, lump, open_workshop, with_piece }
import ./page_helpers { distance, draw, notice }

with test_tabs

const small_and_large: List<(Int, Int)> = [(320, 480), (390, 800), (568, 280), (1280, 800)]

fn is_in_window(box: BoundingBox, width: Int, height: Int) -> Bool {
  0.0 <= box.x <= F64(width) - box.width and 0.0 <= box.y <= F64(height) - box.height
}

// Expects the whole notice to be in view, and clear of a lump or a wheel at each of these places.
fn expect_plain(tab: BrowserTab, places: [(F64, F64)]) {
  expect notice(tab).starts_with("The gate stays shut until every lump is pressed.")
  for (width, height) in small_and_large {
    tab.resize(width, height)
    tab.scroll_by(css("html"), 0.0, -5000.0)
    (words, yard) = (tab.bounding_box(css(".notice p")), tab.bounding_box(css(".yard")))
    expect is_in_window(words, width, height) and is_in_window(yard, width, height)

    scale = yard.width / 800.0
    for (x, y) in places {
      (left, top) = (yard.x + (x - 20.0) * scale, yard.y + (y - 20.0) * scale)
      square = BoundingBox { x: left, y: top, width: 40.0 * scale, height: 40.0 * scale }
      expect not words.overlaps(square)
    }
  }
}

test "the shut gate's notice leaves the lump in yard 9's bay in sight" {
  tab = open_tab("/")
  tab.click("Yard 9: After Me")
  draw(tab, [(156.0, 510.0), (795.0, 300.0)])
  expect distance(tab) == "6.4 m"
  expect_plain(tab, [(400.0, 716.0), (763.0, 310.0)])
}

test "the shut gate's notice leaves lumps at both the top and the bottom in sight" {
  work = with_piece(with_piece(corner(), lump(:back, 400, 740)), lump(:back, 400, 60))
  expect_plain(open_workshop(work), [(400.0, 740.0), (400.0, 60.0), (763.0, 140.0)])
}
