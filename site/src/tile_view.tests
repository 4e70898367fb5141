import test_tabs { BrowserTab, TestColor, css, open_tab, role, wait }
import ./sample_yards { corner }
import ./workshop_helpers { link_to }
import ./page_helpers {
  clean_line, color_at, colors_from, distance, draw, is_ivory, notice, point_at, smudging_line,
}

with test_tabs

fn is_gold(color: TestColor) -> Bool { color.r > 200 and color.b < 130 }
fn is_green(color: TestColor) -> Bool { color.g > color.r + 40 }

test "a clean, short ride is pressed into a gilded tile that shows both treads" {
  tab = open_tab("/")
  draw(tab, clean_line)
  wait(2s)
  expect tab.texts(css("dialog h3")) == ["Gilded tile"] and tab.count(css("dialog .lost")) == 0
  (back, front, bare) =
    (colors_from(tab, 80.0, 620.0), colors_from(tab, 730.0, 140.0), colors_from(tab, 300.0, 300.0))
  expect back.any(is_gold) and not back.all(is_gold) and not back.any(is_ivory)
  expect front.any(is_ivory) and not front.all(is_ivory) and not front.any(is_gold)
  expect not bare.any(is_gold) and not bare.any(is_ivory)
}

test "a trailer leaves its tread in the yard, and on the tile" {
  tab = open_tab("/")
  tab.click("Yard 12: The Open Yard")
  tab.click("Trailer")

  // Only the trailer has been left of x = 136.
  draw(tab, [(246.0, 140.0), (400.0, 140.0)])
  expect List.filled_by(10, i => color_at(tab, 80.0 + F64(i), 140.0)).any(is_green)
  draw(tab, [(385.0, 140.0), (795.0, 650.0)])
  wait(2s)
  tread = colors_from(tab, 80.0, 140.0)
  expect tread.any(is_ivory) and not tread.all(is_ivory) and not tread.any(is_gold)
}

test "a smudged ride loses that star" {
  tab = open_tab("/")
  draw(tab, smudging_line)
  expect tab.texts(css("dialog h3")) == ["Glazed tile"]
  expect tab.texts(css("dialog .lost")) == ["No wheel on another’s lump Smudged"]
}

test "the tile stays when the pointer that drew it lets go" {
  tab = open_tab("/")
  draw(tab, clean_line[..clean_line.size - 1])
  point_at(tab, 520.0, 140.0)
  tab.pointer_down()
  point_at(tab, 1300.0, 140.0)
  wait(1s)
  tab.pointer_up()
  expect tab.is_visible(role(:dialog))
  tab.click("Ride it again")
  expect tab.is_visible("Drag from here") and not tab.is_visible(role(:dialog))
}

test "a finished ride can't be drawn on" {
  tab = open_tab("/")
  draw(tab, clean_line)
  length = distance(tab)
  tab.click("Close")
  draw(tab, [(250.0, 620.0), (300.0, 620.0)])
  expect distance(tab) == length and not tab.is_visible(role(:dialog))
  expect notice(tab) == "This ride is finished. Start over to make another tile."
}

test "the keys neither ride a finished ride nor rub it out" {
  tab = open_tab("/")
  draw(tab, clean_line)
  tab.click("Close")
  for key in ["up", "backspace"] {
    tab.press(key)
    expect distance(tab) == "9.9 m" and not tab.is_visible(role(:dialog))
  }

  tab.press("r")
  expect distance(tab) == "0.0 m"
}

test "a tile is saved as a PNG of 1600 pixels" {
  tab = open_tab("/")
  draw(tab, clean_line)
  tab.click("Save picture")
  expect test_tabs.becomes_true(10s, () => tab.downloads().size == 1)
  file = tab.downloads()[0]
  expect file.name == "first-corner-tile.png"
  expect file.body[1..].starts_with("PNG") and file.body.be32(16) == 1600
}

test "a tile is painted again when its window grows" {
  tab = open_tab("/")
  tab.resize(844, 390)
  draw(tab, clean_line)
  tab.resize(1280, 800)
  wait(100ms)
  expect tab.attribute(css("dialog canvas"), "width") == "576"
}

test "a finished ride's tile can be seen again, even if a better one hangs on the wall" {
  tab = open_tab("/")
  draw(tab, clean_line)
  tab.click("Ride it again")
  draw(tab, smudging_line)
  tab.press("escape")
  tab.click("See this ride’s tile")
  expect tab.texts(css("dialog h3")) == ["Glazed tile"]
}

// Saves the picture of the tile that's being shown, and puts the tile away.
fn saved_picture(tab: BrowserTab) -> List<u8> {
  before = tab.downloads().size
  tab.click("Save picture")
  expect test_tabs.becomes_true(10s, () => tab.downloads().size > before)
  tab.click("Close")
  tab.downloads()[before].body
}

test "whichever finished ride Undo or Redo brings back, it has the picture that it first had" {
  set_time_limit(4m)
  tab = open_tab("/")
  tab.resize(390, 800)
  tab.set_reduced_motion(true)
  tab.click("Yard 12: The Open Yard")
  pictures = [("Tandem", 216.0), ("Trailer", 246.0)].map(((rig, x)) => {
    tab.click(rig)
    draw(tab, [(x, 140.0), (795.0, 640.0)])
    saved_picture(tab)
  })

  expect pictures[0] != pictures[1]
  for i, button in ["Undo", "Redo"] {
    tab.click(button)
    expect not tab.is_visible("See this ride’s tile")
    tab.click(button)
    tab.click("See this ride’s tile")
    expect tab.has_text(role(:dialog), "It hangs on your wall") == (button == "Undo")
    expect saved_picture(tab) == pictures[i]
  }
}

test "a made yard's picture has its name, and its tile is seen from its own buttons alone" {
  set_time_limit(2m)
  tab = open_tab(link_to(corner()))
  draw(tab, clean_line)
  expect tab.texts(css("dialog h3")) == ["Gilded tile"]
  _ = saved_picture(tab)
  expect tab.downloads().map(file => file.name) == ["My Corner-tile.png"]
  expect tab.is_visible("0 of 12 tiles") and tab.count(role(:button, "See tile")) == 1
  expect tab.texts(css(".made button")) == ["Copy link", "Edit a copy", "Remove", "See tile"]
}
