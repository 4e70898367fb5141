// Turns at the shelf. test/links_together.mjs has tabs that really act at the same moment.
import test_tabs { BrowserTab, css, open_tab, wait }
import ./sample_yards { corner }
import ./workshop_helpers { link_to, shelved }
import ./page_helpers { clean_line, draw }

with test_tabs

// Leaves the tab with a shelf that's one turn behind, and gives the newer one.
fn fall_behind(tab: BrowserTab) -> Text? {
  older = tab.stored(:local, "shelf")
  other = open_tab(link_to(corner().with_name("Theirs")))
  newer = other.stored(:local, "shelf")
  other.close()
  tab.store(:local, "shelf", older)
  newer
}

test "every change to the shelf waits for another tab's that's on its way" {
  set_time_limit(2m)
  tab = open_tab(link_to(corner()))
  newer = fall_behind(tab)
  change = each("link", "keep", "hang", "remove")
  match change {
    "link" => tab.visit(link_to(corner().with_name("Ours")))
    "keep" => {
      tab.click("Edit a copy")
      tab.type("Name", "Ours")
      tab.click("Keep this yard")
    }
    "hang" => draw(tab, clean_line)
    else => for button in ["Remove", "Remove it"] { tab.click(button) }
  }

  tab.store(:local, "shelf", newer)
  tab.reload()
  expect shelved(tab).join(", ") == match change {
    "link" | "keep" => "My Corner, Theirs, Ours"
    "hang" => "My Corner, Theirs"
    else => "Theirs"
  }

  expect tab.count(css(".shelf .tile")) == if change == "hang" { 1 } else { 0 }
}

test "links that are waiting stay in the address, and open even if the newer shelf never comes" {
  tab = open_tab(link_to(corner()))
  _ = fall_behind(tab)
  for name in ["One", "Two"] { tab.visit(link_to(corner().with_name(name))) }
  expect shelved(tab) == ["My Corner"] and tab.address() == link_to(corner().with_name("Two"))
  wait(4s)
  expect shelved(tab) == ["My Corner", "One", "Two"] and tab.texts(css("h2")) == ["Two"]
  expect tab.address() == "/"
}
