import json
import test_tabs { open_blank_tab, open_tab }
import ./design { Design }
import ./draft { Draft, draft_of }
import ./levels
import ./sample_yards { corner }
import ./workshop_helpers { enter, lay, open_workshop, set }
import ./page_helpers { clean_line, distance, draw, scores }
import ./route { ride_along }

with test_tabs, Speaker = SilentSpeaker {}

type SilentSpeaker {}

SilentSpeaker is Speaker {
  fn make(self, _noise: Noise) {}
}

fn heard() -> List<Noise> { Speaker.make.calls.map(call => call.args.noise) }

test "coming back to a pressed lump is silent, and the next one squelches once" {
  tab = open_tab("/")
  draw(tab, clean_line[..5])
  expect heard() == [:squelch(1)]
  tab.click("Yard 2: Swing Wide")
  tab.click("Yard 1: The First Corner")
  expect scores(tab)[0] == "1 of 2" and heard() == [:squelch(1)]
  draw(tab, [(416.0, 240.0), (447.0, 170.0), (502.0, 140.0), (700.0, 140.0)])
  expect heard() == [:squelch(1), :squelch(2)]
}

test "each way of ending a ride has its sound, and coming back to a stop is silent" {
  set_time_limit(2m)
  endings: List<(List<(F64, F64)>, List<Noise>)> = [
    ([(156.0, 620.0), (700.0, 620.0)], [:clink]),
    ([(156.0, 620.0), (400.0, 620.0), (400.0, 750.0)], [:thud]),
    (clean_line, [:squelch(1), :squelch(2), :ring]),
  ]

  (line, noises) = endings[each(0..endings.size)]
  tab = open_tab("/")
  draw(tab, line)
  expect heard() == noises
  tab.press("escape")
  tab.click("Yard 2: Swing Wide")
  tab.click("Yard 1: The First Corner")
  expect heard() == noises
}

test "opening a yard is silent, whatever its ride and the last one have come to" {
  set_time_limit(2m)
  yards = levels.all[..5]
  var rides = yards.map(level => ride_along(level.route, level.yard))
  for (i, steps) in [(0, 250), (1, 0), (2, rides[2].steps()), (4, 0)] { rides[i].wind_back(steps) }
  rides[3] = ride_along([:straight(700)], yards[3].yard)
  rides[4].roll(1.5)
  expect rides[..3].map(ride => ride.pressed_count()) == [1, 0, 4]
  expect rides[3].status is :stopped(:hit_bowl(_, _)) and rides[4].status is :stopped(:too_sharp)

  var drafts = Map<Text, Draft>()
  for i, level in yards { drafts[level.id] = draft_of(rides[i]) }
  tab = open_blank_tab()
  tab.store(:local, "drafts", json.encode(drafts))
  tab.visit("/")
  for later in 0..yards.size {
    for earlier in 0..later {
      for i in [earlier, later, earlier] { tab.click("Yard {i + 1}: {yards[i].title}") }
    }
  }

  expect heard() == []
}

test "nothing sounds while Sound is off" {
  tab = open_tab("/")
  tab.click("Sound")
  draw(tab, clean_line)
  expect heard() == []
}

test "an edit is silent, and so are its Undo and Redo, but a test ride isn't" {
  tab = open_workshop(corner())
  set(tab, "Gate", 400)
  tab.click("Undo")
  for par in ["20", "0", "5", ""] { enter(tab, "Par", par) }
  for button in ["Undo", "Redo"] { tab.click(button) }
  for (tool, x, y) in [("Bowl", 416, 380), ("Lump", 600, 600), ("Lump", 250, 620)] {
    lay(tab, tool, x, y)
    for button in ["Undo", "Redo", "Undo"] { tab.click(button) }
  }

  for button in ["Tandem", "Undo", "Ride"] { tab.click(button) }
  expect distance(tab) == "9.9 m" and heard() == []
  tab.click("Start over")
  draw(tab, clean_line)
  expect heard() == [:squelch(1), :squelch(2), :ring]
}

test "another tab's work arrives silently, even if only its test ride is new" {
  tab = open_workshop(Design().with_layout(corner().layout))
  tab.store(:local, "workshop", json.encode(corner()))
  expect distance(tab) == "9.9 m" and heard() == []
  tab.click("Start over")
  draw(tab, clean_line)
  expect heard() == [:squelch(1), :squelch(2), :ring]
}

test "sound stays off after a reload" {
  tab = open_tab("/")
  expect tab.attribute("Sound", "aria-pressed") == "true"
  tab.click("Sound")
  tab.reload()
  expect tab.attribute("Sound", "aria-pressed") == "false"
}
