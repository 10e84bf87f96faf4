import test_tabs { BrowserTab, css }
import ../helpers { number_of, open_still, pip_in }

with test_tabs

fn verdicts(tab: BrowserTab) -> List<Text> { tab.texts(css("#wall .verdict")) }

test "the cards say who's stopped, and whether that's luck" {
  expect open_still().texts(css("#wall .results li")) == [
    "144 fps Gaming PC Stopped Moves 13 cm a frame",
    "60 fps Designer’s desk Stopped, by luck Moves 30 cm a frame",
    "30 fps Handheld Goes through Moves 60 cm a frame",
    "15 fps Tired laptop Goes through Moves 120 cm a frame",
  ]
}

test "a ring is drawn in the wall of just the lanes that went through it" {
  tab = open_still()
  expect tab.count(css("#wall .skip")) == 2
  expect number_of(tab, "#wall .machine-handheld .skip", "cx").round() == 450.0
  expect number_of(tab, "#wall .machine-laptop .skip", "cx").round() == 450.0
  expect pip_in(tab, "#wall g.machine-desk") == (440, 0)
  expect pip_in(tab, "#wall g.machine-laptop") == (1260, 0)
}

test "moving the wall changes who's lucky" {
  tab = open_still()
  tab.type("Distance to the wall", "455")
  expect verdicts(tab) == ["Stopped", "Goes through", "Goes through", "Goes through"]
  tab.type("Distance to the wall", "470")
  expect verdicts(tab) == ["Stopped", "Stopped, by luck", "Stopped, by luck", "Stopped, by luck"]
  expect tab.count(css("#wall .skip")) == 0
}

test "a thick wall and a slow dash are safe on all four" {
  tab = open_still()
  tab.type("Wall thickness", "80")
  tab.type("Dash speed", "10")
  expect verdicts(tab) == ["Stopped", "Stopped", "Stopped", "Stopped"]
  expect tab.has_text(css("#wall small"), "Below 13 fps")
}

// At 100 fps a frame's move is just 18 cm, and at 101 fps a frame can still be 10 ms long.
test "a move that's exactly as long as the wall is thick isn't called safe" {
  tab = open_still()
  tab.type("Wall thickness", "18")
  expect tab.has_text(css("#wall small"), "Below 102 fps")
  tab.type(css("#wall .rates input"), "101")
  expect verdicts(tab)[3] == "Stopped, by luck"
  tab.type(css("#wall .rates input"), "102")
  expect verdicts(tab)[3] == "Stopped"
}

// At 16 fps the fourth frame ends at 4.5 m, inside the wall. At 17 frames end at 4.24 and 5.29.
test "each stripe has the outcome that the laptop gets at that rate" {
  tab = open_still()
  rate = css("#wall .rates input")
  tab.type(rate, "16")
  expect verdicts(tab)[3] == "Stopped, by luck"
  expect tab.count(css("#wall .stripes i:nth-child(7).tone-good")) == 1
  tab.type(rate, "17")
  expect verdicts(tab)[3] == "Goes through"
  expect tab.count(css("#wall .stripes i:nth-child(8).tone-bad")) == 1
}
