import test_tabs { css, open_tab, wait }
import ./levels
import ./sample_yards { corner }
import ./workshop_helpers { link_to }
import ./page_helpers { clean_line, color_at, distance, draw, is_in_view, is_red, is_white }
import ./vector { Vector }

with test_tabs

test "the example in README.md earns the first yard's gilded tile" {
  set_time_limit(4m)
  tab = open_tab("/")
  for (key, presses, pedals, length) in [
    ("left", 0, 20, "2.0 m"),
    ("left", 9, 21, "4.1 m"),
    ("right", 9, 25, "6.6 m"),
    ("right", 9, 16, "8.2 m"),
    ("left", 9, 19, "10.0 m"),
  ] {
    for _ in 0..presses { tab.press(key) }
    for _ in 0..pedals { tab.press("up") }
    expect distance(tab) == length
  }

  expect tab.texts(css("dialog h3")) == ["Gilded tile"]
  tab.click("Close")
  expect tab.name_of(css(".wall canvas")) == "Gilded tile of The First Corner"
}

test "the first yard shows its lumps and its bowls where they are" {
  tab = open_tab("/")
  expect tab.texts(css("h2")) == ["The First Corner"]
  expect is_red(color_at(tab, 364.0, 555.0)) and is_red(color_at(tab, 496.0, 204.0))

  // The bowl at (255, 465) has a radius of 42.
  expect is_white(color_at(tab, 216.0, 465.0)) and not is_white(color_at(tab, 210.0, 465.0))
}

test "a small phone that's held sideways shows the tile that a ride has made" {
  tab = open_tab("/")
  draw(tab, clean_line)
  tab.click("Close")
  tab.resize(640, 360)
  tab.click("See tile")
  expect tab.bounding_box(css("dialog canvas")).y >= 0.0
}

test "a small phone that's held sideways shows the wheel to drag" {
  tab = open_tab("/")
  tab.resize(667, 375)
  handle = tab.bounding_box(css(".handle"))
  expect handle.y + handle.height <= 375.0
}

// Windows of every shape, from the smallest phone up, and on each side of the style sheet's limits.
fn window_sizes() -> List<(Int, Int)> {
  var sizes = List<(Int, Int)>()
  for width in [320, 390, 560, 568, 667, 704, 720, 844, 1400] {
    for height in [280, 320, 375, 480, 570, 730, 1000] {
      if max(width, height) >= 568 or height >= 480 { sizes.push((width, height)) }
    }
  }

  sizes
}

test "the whole yard is in view in a window of any shape" {
  set_time_limit(4m)
  tab = open_tab("/")

  // This yard has the longest story above it, and the widest controls beside it.
  tab.click("Yard 12: The Open Yard")
  misfits = window_sizes().filter(((width, height)) => {
    tab.resize(width, height)
    not is_in_view(tab, css(".yard"), width, height) or tab.overflows_horizontally(css("html"))
  })

  expect misfits == []
}

test "a made yard is in view below the widest name" {
  set_time_limit(4m)
  tab = open_tab(link_to(corner().with_name("W".repeat(30))))
  misfits = window_sizes().filter(((width, height)) => {
    tab.resize(width, height)
    not is_in_view(tab, css(".yard"), width, height) or tab.overflows_horizontally(css("html"))
  })

  expect misfits == []
}

test "the whole tile is in view when its dialog opens, in a window of any shape" {
  set_time_limit(6m)
  tab = open_tab("/")
  tab.set_reduced_motion(true)
  draw(tab, clean_line)
  misfits = window_sizes().filter(((width, height)) => {
    tab.press("escape")
    tab.resize(width, height)
    tab.click("See tile")
    not is_in_view(tab, css("dialog canvas"), width, height)
  })

  expect misfits == []
}

test "no run of clicks and keys breaks the page" {
  set_time_limit(2m)
  open_tab("/").run_random_steps(60)
}

test "a lump carries its own wheel's tread" {
  tab = open_tab("/")
  tab.resize(1280, 800, pixel_ratio: 2.0)
  tab.click("Yard 3: Yours and Mine")

  // A bar passes just below a lump's middle, where a chevron's arm has already swept back.
  for lump in levels.all[2].yard.lumps {
    Vector { x, y } = lump.center
    expect is_white(color_at(tab, x + 0.5, y + 4.6)) == (lump.wheel == :back)
  }
}

test "every canvas has a pixel for each of the screen's, after any resize or zoom" {
  set_time_limit(2m)
  tab = open_tab("/")
  tab.set_reduced_motion(true)
  tab.resize(844, 390)
  draw(tab, clean_line)

  var stale = List<Text>()
  for (width, height, ratio) in [
    (844, 390, 2.0), (390, 844, 2.0), (390, 844, 3.0), (1280, 800, 1.0), (1280, 800, 1.5),
  ] {
    tab.resize(width, height, pixel_ratio: ratio)
    wait(100ms)
    for canvas in ["#ground", "#scene", "#hint", ".wall canvas", "dialog canvas"] {
      pixels = tab.attribute(css(canvas), "width")?.to_float() else panic("it has been painted")
      if not (pixels / ratio).is_near(tab.bounding_box(css(canvas)).width, 1.0) {
        stale.push("{canvas} at {width} by {height}, times {ratio}")
      }
    }
  }

  expect stale == []
}
