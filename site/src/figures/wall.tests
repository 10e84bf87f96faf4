import test_tabs { BrowserTab, css }
import ../helpers { number_of, open_still, pip_in }
import ../rules/frames { Frames }
import ../rules/units { centimeter, meter_per_second, second }

with test_tabs

fn verdicts(tab: BrowserTab) -> List<Text> { tab.texts(css("#wall .verdict")) }

test "the cards say who's stopped, and whether that's luck" {
  expect open_still().texts(css("#wall .results li")) == [
    "144 fps Gaming PC Stopped Moves 13 cm a frame",
    "60 fps Designer’s desk Stopped, by luck Moves 30 cm a frame",
    "30 fps Handheld Goes through Moves 60 cm a frame",
    "15 fps Tired laptop Goes through Moves 120 cm a frame",
  ]
}

test "a ring is drawn in the wall of just the lanes that went through it" {
  tab = open_still()
  expect tab.count(css("#wall .skip")) == 2
  expect number_of(tab, "#wall .machine-handheld .skip", "cx").round() == 450.0
  expect number_of(tab, "#wall .machine-laptop .skip", "cx").round() == 450.0
  expect pip_in(tab, "#wall g.machine-desk") == (440, 0)
  expect pip_in(tab, "#wall g.machine-laptop") == (1260, 0)
}

test "moving the wall changes who's lucky" {
  tab = open_still()
  tab.type("Distance to the wall", "455")
  expect verdicts(tab) == ["Stopped", "Goes through", "Goes through", "Goes through"]
  tab.type("Distance to the wall", "470")
  expect verdicts(tab) == ["Stopped", "Stopped, by luck", "Stopped, by luck", "Stopped, by luck"]
  expect tab.count(css("#wall .skip")) == 0
}

test "a thick wall and a slow dash are safe on all four" {
  tab = open_still()
  tab.type("Wall thickness", "80")
  tab.type("Dash speed", "10")
  expect verdicts(tab) == ["Stopped", "Stopped", "Stopped", "Stopped"]
  expect tab.has_text(css("#wall small"), "Below 13 fps")
}

fn laptop_verdict_at(tab: BrowserTab, rate: Int) -> Text {
  tab.type(css("#wall .rates input"), "{rate}")
  verdicts(tab)[3]
}

// At 100 fps a frame's move is just 18 cm.
test "a move that's exactly as long as the wall is thick is safe" {
  tab = open_still()
  tab.type("Wall thickness", "18")
  expect laptop_verdict_at(tab, 100) == "Stopped" and laptop_verdict_at(tab, 101) == "Stopped"
  expect tab.has_text(css("#wall small"), "Below 100 fps, this wall holds only by luck.")
  expect laptop_verdict_at(tab, 99) == "Stopped, by luck"
  tab.type("Distance to the wall", "400")
  expect verdicts(tab)[3] == "Goes through"
}

// At 50 fps a frame's move is 40 cm, so one ends at 440.
test "at the safe rate she's stopped, whether a frame ends in the wall, on its face or before it" {
  tab = open_still()
  tab.type("Dash speed", "20")
  tab.type("Wall thickness", "40")
  for distance in 439..=441 {
    tab.type("Distance to the wall", "{distance}")
    expect laptop_verdict_at(tab, 50) == "Stopped"
    expect tab.count(css("#wall .machine-laptop .skip")) == 0
  }

  expect tab.has_text(css("#wall small"), "Below 50 fps")
  tab.type("Distance to the wall", "449")
  expect laptop_verdict_at(tab, 49) == "Goes through"
}

// A sixtieth of a second would be just 25 cm, but a frame of 16.7 ms is 25.05.
test "a rate isn't safe if only its shorter frames fit the wall" {
  tab = open_still()
  expect tab.has_text(css("#wall small"), "Below 91 fps")
  tab.type("Dash speed", "15")
  tab.type("Wall thickness", "25")
  expect tab.has_text(css("#wall small"), "Below 61 fps") and verdicts(tab)[1] == "Stopped, by luck"
  tab.type("Distance to the wall", "425")
  expect verdicts(tab)[1] == "Goes through"
}

// The walls are the thinnest that the machine's longest move fits in, and a centimeter thinner.
test "at any speed and rate, a card says just ‘Stopped’ if no move is longer than the wall" {
  for rate in machines.slowest_rate..=machines.fastest_rate {
    frames = Frames.steady(rate, second)
    for speed in 10..=30 {
      move = speed * meter_per_second * frames.length(frames.longest())
      enough = move.ceil_div(centimeter)
      for thickness in [enough, enough - 1] {
        setup = Dash { speed, thickness }
        run = machines.plain_run(setup.scene(), dash.duration, rate)
        card = describe(Trial { machine: :laptop, rate, run }, setup)
        expect (card.verdict == "Stopped") == (thickness == enough)
      }
    }
  }
}

// At 16 fps the fourth frame ends at 4.5 m, inside the wall. At 17 frames end at 4.24 and 5.29.
test "each stripe has the outcome that the laptop gets at that rate" {
  tab = open_still()
  rate = css("#wall .rates input")
  tab.type(rate, "16")
  expect verdicts(tab)[3] == "Stopped, by luck"
  expect tab.count(css("#wall .stripes i:nth-child(7).tone-good")) == 1
  tab.type(rate, "17")
  expect verdicts(tab)[3] == "Goes through"
  expect tab.count(css("#wall .stripes i:nth-child(8).tone-bad")) == 1
}
