import test_tabs { css, open_tab, wait }
import ../helpers { attribute_of, number_of, open_still, pip_in, points_of, seek, slider_time }
import ../rules/units { millisecond }

with test_tabs

// After n frames of d seconds, Pip is 6·n·d meters along and n·d·(8.8 − 10·(n + 1)·d) meters up.
test "each machine's card has its outcome, and how far it peaks below 1.936 m" {
  expect open_still().texts(css("#rates .results li")) == [
    "144 fps Gaming PC Lands on the ledge Peaks 3 cm too low",
    "60 fps Designer’s desk Lands on the ledge Peaks 7 cm too low",
    "30 fps Handheld Misses the ledge Peaks 14 cm too low",
    "15 fps Tired laptop Falls through the floor Peaks 28 cm too low",
  ]
}

test "the trails and the true curve go where the formulas say" {
  tab = open_still()
  expect points_of(tab, "#rates .machine-laptop .trail")[..4]
    == [(0, 0), (40, 50), (80, 91), (120, 123)]
  expect points_of(tab, "#rates .machine-handheld .trail")[6] == (120, 129)
  expect attribute_of(tab, "#rates .machine-laptop .dots", "d").starts_with("M0,0h0M39.96,-49.74h0")
  expect points_of(tab, "#rates .curve")[100] == (120, 136)
}

test "only the laptop's path is flagged, and the flag is inside the floor" {
  tab = open_still()
  expect tab.count(css("#rates .skip")) == 1
  expect 0.0 < number_of(tab, "#rates .machine-laptop .skip", "cy") < 30.0
}

test "at one moment, each machine shows its latest finished frame" {
  tab = open_still()
  seek(tab, "#rates", 120)
  expect tab.texts(css("#rates .time")) == ["0.12 s"]
  expect pip_in(tab, "#rates .machine-laptop") == (40, 50)
  expect pip_in(tab, "#rates .machine-handheld") == (60, 75)
}

test "the figure plays in slow motion, can be paused and sped up, and loops" {
  tab = open_tab("/")
  wait(2s)
  tab.click(css("#rates [aria-label=Pause]"))
  paused_at = slider_time(tab, "#rates")
  expect 470 * millisecond <= paused_at <= 500 * millisecond
  wait(1s)
  expect slider_time(tab, "#rates") == paused_at

  tab.click(css("#rates button", text: "Slow motion"))
  tab.click(css("#rates [aria-label=Play]"))
  wait(1s)
  expect slider_time(tab, "#rates") == 1200 * millisecond
  wait(1s)
  expect 300 * millisecond <= slider_time(tab, "#rates") <= 450 * millisecond
}

test "the laptop can be given another rate, and slower isn't always worse" {
  tab = open_still()
  tab.type(css("#rates .rates input"), "10")
  laptop = "10 fps Tired laptop Misses the ledge Peaks 42 cm too low"
  expect tab.texts(css("#rates li.machine-laptop")) == [laptop]
  expect tab.count(css("#rates .skip")) == 0
  expect tab.count(css("#rates .stripes i:first-child.tone-warn")) == 1
  expect tab.count(css("#rates .stripes i:nth-child(6).tone-bad")) == 1
}
