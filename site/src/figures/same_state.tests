import test_tabs { BrowserTab, css }
import ../helpers { drag_boundary, open_still }

with test_tabs

fn rows(tab: BrowserTab) -> List<Text> { tab.texts(css("#same tbody tr")) }

// Step 17 is due at 340 ms, when she's 0.34 · (8.8 − 3.6) m up. The stutter drops 80 ms, so there
// it's due at 420.
test "every machine has the same state after a step, though each gets there at its own time" {
  expect rows(open_still()) == [
    "Gaming PC, 144 fps 49 340.2 ms 2.0400000 m 1.7680000 m 2.000 m/s",
    "Designer’s desk, 60 fps 21 350.0 ms 2.0400000 m 1.7680000 m 2.000 m/s",
    "Handheld, 30 fps 11 366.6 ms 2.0400000 m 1.7680000 m 2.000 m/s",
    "Tired laptop, 15 fps 6 400.0 ms 2.0400000 m 1.7680000 m 2.000 m/s",
    "Your frames, from above 16 433.3 ms 2.0400000 m 1.7680000 m 2.000 m/s",
  ]
}

test "a machine that dropped too much time hasn't reached a late step" {
  tab = open_still()
  drag_boundary(tab, "#books", 390.0, 1000.0)
  tab.type("After step number", "26")
  expect rows(tab)[3] == "Tired laptop, 15 fps 8 533.3 ms 3.1200000 m 1.7680000 m -1.600 m/s"
  expect rows(tab)[4] == "Your frames, from above not yet – – – –"
}

test "making the steps longer brings the chosen step back into range" {
  tab = open_still()
  tab.type("After step number", "60")
  tab.type("Length of a step", "50")
  expect tab.texts(css("#same label b")) == ["24"]
  expect rows(tab)[0].starts_with("Gaming PC, 144 fps 173 1200.0 ms")
}
