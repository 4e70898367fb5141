// Steps and questions for page tests, in the yard's own centimeters.
import test_tabs { BrowserTab, TestColor, css }

fn scene() -> Text { css("#scene") }

fn pixels_per_centimeter(tab: BrowserTab) -> F64 { tab.bounding_box(scene()).width / 800.0 }

pub fn color_at(tab: BrowserTab, x: F64, y: F64) -> TestColor {
  scale = pixels_per_centimeter(tab)
  tab.color_at(scene(), x * scale, y * scale)
}

pub fn is_red(color: TestColor) -> Bool { color.r > color.g + 60 and color.r > color.b + 60 }
pub fn is_white(color: TestColor) -> Bool { color.a > 200 and color.b > 210 }
