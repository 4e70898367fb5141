// Links, from the page's side.
import json
import test_tabs { BrowserTab, css, open_blank_tab, open_tab }
import ./design { Design }
import ./levels
import ./link { design_in }
import ./sample_yards { bowl, corner, delivery, full_shelf, kept, largest, lump, with_piece }
import ./workshop_helpers {
  copied_fragment, everything_saved, lay, link_to, open_workshop, set, shelved, toast, work_in,
}
import ./page_helpers { clean_line, distance, draw, hint_lines }

with test_tabs

fn made_by_touch(wanted: Design) -> BrowserTab {
  tab = open_blank_tab(browser: "phone")
  tab.resize(390, 800)
  tab.add_touch_screen()
  tab.visit("/")
  for button in ["Make a yard", "Trailer", "Reversing", "Lump"] { tab.tap(button) }
  set(tab, "Entrance", 520)
  set(tab, "Gate", 140)
  for piece in wanted.layout.pieces {
    tab.type("Wheel", if piece.kind == :lump(:front) { "front wheel" } else { "trailer" })
    draw(tab, [(F64(piece.x), F64(piece.y))], hand: :finger)
  }

  tab.tap("Ride")
  draw(tab, hint_lines(levels.all[10]).flat_map(line => line), hand: :finger)
  tab.type("Name", wanted.name)
  tab
}

test "a reversing yard that's made by touch opens in a fresh browser, where its hint wins it" {
  set_time_limit(8m)
  phone = made_by_touch(delivery())
  work = work_in(phone)
  for i, piece in delivery().layout.pieces {
    laid = work.layout.pieces[i]
    expect laid.kind == piece.kind and laid.center().distance_to(piece.center()) <= 2.0
  }

  expect not phone.overflows_horizontally(css("html"))
  phone.tap("Keep this yard")
  fragment = copied_fragment(phone)
  expect design_in(fragment) == work
  phone.close()

  tab = open_tab("/#{fragment}")
  tab.resize(390, 800)
  tab.set_reduced_motion(true)
  expect tab.texts(css("h2")) == ["<b>Zoë’s</b> & 100% #1?"]
    and tab.is_visible("No longer than 18 m")
  expect tab.attribute("Hint", "aria-pressed") == "false"

  lines = hint_lines(kept(work).level)
  expect lines.size == 3
  draw(tab, lines.flat_map(line => line))
  expect tab.texts(css("dialog h3")) == ["Gilded tile"]
  tab.click("Ride it again")
  for line in lines { draw(tab, line, hand: :finger) }
  expect tab.texts(css("dialog h3")) == ["Gilded tile"]
}

test "a bad link gets a message, and changes nothing" {
  set_time_limit(2m)
  whole = link_to(corner())
  var links: List<Text> = [whole[..whole.size / 2], "/#yard=nonsense", "/#yard=%E0%", "/#ya"]
  for piece in [bowl(416, 380, 30), lump(:back, 600, 600), lump(:back, 250, 620)] {
    links.push(link_to(with_piece(corner(), piece)))
  }

  links.push(link_to(corner().with_par(9)))
  tab = open_workshop(corner())
  tab.visit(link_to(delivery()))
  tab.press("up")
  before = everything_saved(tab)
  for link in links {
    tab.visit(link)
    expect tab.texts(css("dialog h3")) == ["This link can’t be opened"]
    tab.click("Close")
    expect everything_saved(tab) == before
  }

  fresh = open_tab(links[0], browser: "fresh")
  expect fresh.is_visible("This link can’t be opened") and everything_saved(fresh) == []
}

test "opening the link of the yard that's open turns Hint off, and keeps its ride" {
  tab = open_tab(link_to(corner()))
  for key in ["up", "h"] { tab.press(key) }
  expect tab.attribute("Hint", "aria-pressed") == "true"
  tab.visit(link_to(corner()))
  expect tab.attribute("Hint", "aria-pressed") == "false" and distance(tab) == "0.1 m"
}

test "the largest yard opens from its link, and gives the same link back" {
  set_time_limit(2m)
  tab = open_tab(link_to(largest()))
  expect shelved(tab) == [largest().name] and "/#{copied_fragment(tab)}" == link_to(largest())
  expect toast(tab) == "The link is copied."
}

test "the largest yard opens from its link with a par of 99, and gives the same link back" {
  set_time_limit(2m)
  link = link_to(largest().with_par(99))
  tab = open_tab(link)
  expect tab.is_visible("No longer than 99 m") and "/#{copied_fragment(tab)}" == link
}

test "a link is shown only with its own yard" {
  tab = open_tab(link_to(corner()))
  tab.click("Copy link")
  expect tab.is_visible("Link")
  tab.visit(link_to(delivery()))
  expect not tab.is_visible("Link")
}

test "a full shelf refuses a new link, opens one of its own, and has room once one is removed" {
  tab = open_blank_tab()
  tab.store(:local, "shelf", json.encode(full_shelf()))
  before = everything_saved(tab)
  tab.visit(link_to(corner()))
  expect tab.is_visible("Your shelf is full")
  tab.visit(link_to(corner().with_name("Corner 7")))
  expect tab.texts(css("h2, dialog")) == ["Corner 7"] and everything_saved(tab) == before

  for button in ["Remove", "Remove it"] { tab.click(button) }
  tab.visit(link_to(corner()))
  others = List.filled_by(24, i => "Corner {i + 1}").filter(name => name != "Corner 7")
  expect shelved(tab) == others + ["My Corner"]
}

test "a link keeps its yard's tile and ride, Remove takes them, and nothing else changes" {
  set_time_limit(2m)
  tab = open_workshop(delivery())
  tab.click("Yard 1: The First Corner")
  draw(tab, clean_line)
  tab.click("Next yard")
  tab.press("up")
  before = everything_saved(tab)
  expect before.map(((key, _)) => key) == ["drafts", "wall", "workshop"]

  tab.visit(link_to(corner()))
  draw(tab, clean_line)
  tab.click("Ride it again")
  draw(tab, [(156.0, 620.0), (367.0, 620.0)])
  tab.reload()
  tab.visit(link_to(corner()))
  for button in ["Remove", "Cancel"] { tab.click(button) }
  expect shelved(tab) == ["My Corner"] and tab.count(css(".shelf .tile")) == 1
  expect distance(tab) == "2.0 m"

  for button in ["Remove", "Remove it"] { tab.click(button) }
  expect tab.texts(css("h2")) == ["Swing Wide"] and distance(tab) == "0.1 m"
  tab.reload()
  expect shelved(tab) == [] and everything_saved(tab).filter(((key, _)) => key != "shelf") == before

  tab.visit(link_to(corner()))
  expect shelved(tab) == ["My Corner"] and tab.count(css(".shelf .tile")) == 0
  expect distance(tab) == "0.0 m"
}

test "a tab leaves a yard that another removes, and no ride of its comes back with the link" {
  (first, second) = (open_tab(link_to(corner())), open_tab(link_to(corner())))
  second.press("up")
  late_save = second.stored(:local, "drafts")
  for button in ["Remove", "Remove it"] { first.click(button) }
  expect second.texts(css("h2")) == ["The First Corner"]

  first.store(:local, "drafts", late_save)
  first.visit(link_to(corner()))
  expect distance(first) == "0.0 m"
}

test "editing a copy asks before it replaces work, and leaves the original as it was" {
  set_time_limit(2m)
  tab = open_workshop(delivery())
  tab.visit(link_to(corner()))
  draw(tab, clean_line)
  for button in ["Close", "Edit a copy", "Cancel"] { tab.click(button) }
  expect work_in(tab) == delivery() and tab.texts(css("h2")) == ["My Corner"]

  for button in ["Edit a copy", "Replace it"] { tab.click(button) }
  expect distance(tab) == "9.9 m"
  lay(tab, "Bowl", 600, 380)
  tab.click("Keep this yard")
  expect shelved(tab) == ["My Corner", "My Corner"] and not tab.is_visible("See tile")

  // The workshop is empty now, so there's nothing to ask about.
  tab.click(css(".shelf .plain:first-child"))
  for button in ["Edit a copy", "Keep this yard"] { tab.click(button) }
  expect shelved(tab).size == 2 and tab.is_visible("See tile") and work_in(tab) == Design()
  expect "/#{copied_fragment(tab)}" == link_to(corner())
}

test "a saved yard that can't be won is left off the shelf, which goes on working" {
  tab = open_tab(link_to(corner()))
  tab.visit(link_to(delivery()))
  saved = tab.stored(:local, "shelf") else panic("the shelf is saved")
  tab.store(:local, "shelf", saved.replace(`"x":364,"y":542`, `"x":600,"y":600`))
  tab.reload()
  expect shelved(tab) == [delivery().name]
  tab.visit(link_to(corner()))
  tab.reload()
  expect shelved(tab) == [delivery().name, "My Corner"]
}
