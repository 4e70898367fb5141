// Steps and questions for page tests, in the yard's own centimeters.
import test_tabs { BoundingBox, BrowserTab, TestColor, css, wait }
import ./level { Level }
import ./route { stretches_of }

// Two ways to finish the first yard within its par.
pub const clean_line: List<(F64, F64)> = [
  (156.0, 620.0), (330.0, 620.0), (385.0, 590.0), (416.0, 535.0), (416.0, 225.0), (447.0, 170.0),
  (502.0, 140.0), (535.0, 140.0), (795.0, 140.0),
]

pub const smudging_line: List<(F64, F64)> = [
  (156.0, 620.0), (250.0, 620.0), (310.0, 595.0), (420.0, 510.0), (440.0, 440.0), (416.0, 225.0),
  (447.0, 170.0), (502.0, 140.0), (795.0, 140.0),
]

pub fn scene() -> Text { css("#scene") }

pub fn pixels_per_centimeter(tab: BrowserTab) -> F64 { tab.bounding_box(scene()).width / 800.0 }

pub fn point_at(tab: BrowserTab, x: F64, y: F64) {
  scale = pixels_per_centimeter(tab)
  tab.point_at(scene(), x * scale, y * scale)
}

// Where a finger on this place is, since one reports whole pixels.
fn pixel_under(tab: BrowserTab, x: F64, y: F64) -> (F64, F64) {
  scale = pixels_per_centimeter(tab)
  ((x * scale).round(), (y * scale).round())
}

pub fn touch(tab: BrowserTab, x: F64, y: F64, finger: Int = 1) {
  (across, down) = pixel_under(tab, x, y)
  tab.finger_down(scene(), across, down, finger: finger)
}

pub fn slide_to(tab: BrowserTab, x: F64, y: F64, finger: Int = 1) {
  (across, down) = pixel_under(tab, x, y)
  tab.finger_move(scene(), across, down, finger: finger)
}

pub type Hand = mouse | finger

// Draws one line through these places, and waits for the wheel to catch up.
pub fn draw(tab: BrowserTab, places: [(F64, F64)], hand: Hand = :mouse) {
  scale = pixels_per_centimeter(tab)
  for i, (x, y) in places {
    if hand == :mouse {
      tab.point_at(scene(), x * scale, y * scale)
      if i == 0 { tab.pointer_down() }
    } else if i == 0 {
      touch(tab, x, y)
    } else {
      slide_to(tab, x, y)
    }
  }

  if hand == :mouse { tab.pointer_up() } else { tab.finger_up() }
  wait(400ms)
}

// Holds a key down for this many steps, which are its press and then its repeats.
pub fn hold(tab: BrowserTab, key: Str, steps: Int) {
  tab.key_down(key)
  for _ in 1..steps { tab.key_repeat(key) }
  tab.key_up(key)
}

pub fn hold_in(tab: BrowserTab, target: Str, key: Str, steps: Int) {
  tab.focus(target)
  hold(tab, key, steps)
}

// What a hand does where the hint turns back.
pub type Grip = keeps_hold | presses_same_spot | presses_wheel

// The places that a pointer reports as it traces each stretch of the hint.
pub fn hint_lines(level: Level) -> List<List<(F64, F64)>> {
  stretches_of(level.route, level.yard).map(stretch => {
    var places = List<(F64, F64)>()
    for i, point in stretch.points {
      if (i % 6 == 0 and point.x < 760.0) or i == stretch.points.size - 1 {
        places.push((point.x, point.y))
      }
    }

    places
  })
}

pub fn scores(tab: BrowserTab) -> List<Text> { tab.texts(css(".scorecard b")) }
pub fn distance(tab: BrowserTab) -> Text { scores(tab).last() else panic("there's no scorecard") }
pub fn notice(tab: BrowserTab) -> Text { tab.texts(css(".notice p")).join("") }

pub fn is_in_window(box: BoundingBox, width: Int, height: Int) -> Bool {
  0.0 <= box.x <= F64(width) - box.width and 0.0 <= box.y <= F64(height) - box.height
}

// Whether all of it is in the window, and it's large enough to use.
pub fn is_in_view(tab: BrowserTab, target: Str, width: Int, height: Int) -> Bool {
  box = tab.bounding_box(target)
  box.width >= 200.0 and is_in_window(box, width, height)
}

pub fn color_at(tab: BrowserTab, x: F64, y: F64) -> TestColor {
  scale = pixels_per_centimeter(tab)
  tab.color_at(scene(), x * scale, y * scale)
}

// The tile's colors along a short stretch, which goes right from this place.
pub fn colors_from(tab: BrowserTab, x: F64, y: F64) -> List<TestColor> {
  scale = tab.bounding_box(css("dialog canvas")).width / 800.0
  List.filled_by(14, i => tab.color_at(css("dialog canvas"), (x + F64(i)) * scale, y * scale))
}

pub fn is_red(color: TestColor) -> Bool { color.r > color.g + 60 and color.r > color.b + 60 }
pub fn is_white(color: TestColor) -> Bool { color.a > 200 and color.b > 210 }
pub fn is_blue(color: TestColor) -> Bool { color.b > color.r + 50 }
pub fn is_ivory(color: TestColor) -> Bool { color.r > 200 and color.b > 200 }
