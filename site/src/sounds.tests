import test_tabs { open_tab }
import ./page_helpers { clean_line, draw, scores }

with test_tabs, Speaker = SilentSpeaker {}

type SilentSpeaker {}

SilentSpeaker is Speaker {
  fn make(self, _noise: Noise) {}
}

fn heard() -> List<Noise> { Speaker.make.calls.map(call => call.args.noise) }

test "coming back to a pressed lump is silent, and the next one squelches once" {
  tab = open_tab("/")
  draw(tab, clean_line[..5])
  expect heard() == [:squelch(1)]
  tab.click("Yard 2: Swing Wide")
  tab.click("Yard 1: The First Corner")
  expect scores(tab)[0] == "1 of 2" and heard() == [:squelch(1)]
  draw(tab, [(416.0, 240.0), (447.0, 170.0), (502.0, 140.0), (700.0, 140.0)])
  expect heard() == [:squelch(1), :squelch(2)]
}
