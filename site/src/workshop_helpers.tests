// Steps and questions for page tests of the workshop, the shelf and links.
import json
import test_tabs { BrowserTab, css, open_blank_tab }
import ./design { Design }
import ./layout { Piece }
import ./link { fragment_for }

pub fn open_workshop(work: Design) -> BrowserTab {
  tab = open_blank_tab()
  tab.store(:local, "workshop", json.encode(work))
  tab.visit("/")
  tab.click("Make a yard")
  tab
}

// Here a pixel is a centimeter.
pub fn open_large(work: Design) -> BrowserTab {
  tab = open_workshop(work)
  tab.resize(1400, 904)
  tab
}

pub fn work_in(tab: BrowserTab) -> Design {
  json.decode<Design>(tab.stored(:local, "workshop") else panic("the work has been saved"))
}

pub fn pieces_in(tab: BrowserTab) -> List<Piece> { work_in(tab).layout.pieces }

pub fn enter(tab: BrowserTab, field: Str, text: Str) {
  tab.type(field, text)
  tab.press("tab")
}

pub fn set(tab: BrowserTab, field: Str, amount: Int) { enter(tab, field, "{amount}") }

pub fn lay(tab: BrowserTab, tool: Str, x: Int, y: Int) {
  tab.click(tool)
  set(tab, "Across", x)
  set(tab, "Down", y)
  tab.click("Lay it here")
}

// Reads the toasts, and dismisses them.
pub fn toast(tab: BrowserTab) -> Text {
  text = tab.texts(css(".toast")).join(" ")
  for _ in 0..tab.count(css(".toast")) { tab.click(css(".toast:last-child button")) }
  text.replace("×", "").trim()
}

pub fn shelved(tab: BrowserTab) -> List<Text> { tab.texts(css(".shelf .plain small")) }
pub fn link_to(design: Design) -> Text { "/#{fragment_for(design)}" }

pub fn copied_fragment(tab: BrowserTab) -> Text {
  tab.click("Copy link")
  link = tab.value("Link")
  expect tab.copied() == link and link.starts_with("http") and link.size <= 8000
  link.cut('#').1 else panic("a link has a fragment")
}

pub fn everything_saved(tab: BrowserTab) -> List<(Text, Text?)> {
  tab.stored_keys(:local).map(key => (key, tab.stored(:local, key)))
}
