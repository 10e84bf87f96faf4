import test_tabs { BrowserTab, css }
import ../helpers { drag_boundary, open_still }

with test_tabs

fn rows(tab: BrowserTab) -> List<Text> { tab.texts(css("#same tbody tr")) }

// Step 17 is due at 340 ms, when she's 0.34 · (8.8 − 3.6) m up. The stutter drops 80 ms, so there
// it's due at 420.
test "every machine has the same state after a step, though each gets there at its own time" {
  expect rows(open_still()) == [
    "Gaming PC, 144 fps 49 340.2 ms 2.0400000 m 1.7680000 m 2.000 m/s",
    "Designer’s desk, 60 fps 21 350.0 ms 2.0400000 m 1.7680000 m 2.000 m/s",
    "Handheld, 30 fps 11 366.6 ms 2.0400000 m 1.7680000 m 2.000 m/s",
    "Tired laptop, 15 fps 6 400.0 ms 2.0400000 m 1.7680000 m 2.000 m/s",
    "Your frames, from above 16 433.3 ms 2.0400000 m 1.7680000 m 2.000 m/s",
  ]
}

// With one step a frame, only the gaming PC and the desk can keep up. The reader's frames reach the
// stutter's end with 11 steps, and by then have used 13 frames.
test "every machine keeps to the step limit, which makes the slow ones late and changes no state" {
  tab = open_still()
  tab.type("Most steps in a frame", "1")
  expect rows(tab) == [
    "Gaming PC, 144 fps 49 340.2 ms 2.0400000 m 1.7680000 m 2.000 m/s",
    "Designer’s desk, 60 fps 21 350.0 ms 2.0400000 m 1.7680000 m 2.000 m/s",
    "Handheld, 30 fps 17 566.6 ms 2.0400000 m 1.7680000 m 2.000 m/s",
    "Tired laptop, 15 fps 17 1133.3 ms 2.0400000 m 1.7680000 m 2.000 m/s",
    "Your frames, from above 20 500.0 ms 2.0400000 m 1.7680000 m 2.000 m/s",
  ]
}

// Ten steps of 30 ms leave her 0.3 · (8.8 − 3.3) m up.
test "every machine takes steps of the reader's length" {
  tab = open_still()
  tab.type("Length of a step", "30")
  tab.type("After step number", "10")
  expect rows(tab) == [
    "Gaming PC, 144 fps 44 305.5 ms 1.8000000 m 1.6500000 m 2.800 m/s",
    "Designer’s desk, 60 fps 18 300.0 ms 1.8000000 m 1.6500000 m 2.800 m/s",
    "Handheld, 30 fps 9 300.0 ms 1.8000000 m 1.6500000 m 2.800 m/s",
    "Tired laptop, 15 fps 5 333.3 ms 1.8000000 m 1.6500000 m 2.800 m/s",
    "Your frames, from above 13 390.0 ms 1.8000000 m 1.6500000 m 2.800 m/s",
  ]
}

test "a machine that dropped too much time hasn't reached a late step" {
  tab = open_still()
  drag_boundary(tab, "#books", 390.0, 1000.0)
  tab.type("After step number", "26")
  expect rows(tab)[3] == "Tired laptop, 15 fps 8 533.3 ms 3.1200000 m 1.7680000 m -1.600 m/s"
  expect rows(tab)[4] == "Your frames, from above not yet – – – –"
}

test "with the shortest step and the lowest limit, every machine runs one step a frame" {
  tab = open_still()
  tab.type("Length of a step", "5")
  tab.type("Most steps in a frame", "1")
  tab.type("After step number", "20")
  expect rows(tab) == [
    "Gaming PC, 144 fps 20 138.8 ms 0.6000000 m 0.7750000 m 6.800 m/s",
    "Designer’s desk, 60 fps 20 333.3 ms 0.6000000 m 0.7750000 m 6.800 m/s",
    "Handheld, 30 fps 20 666.6 ms 0.6000000 m 0.7750000 m 6.800 m/s",
    "Tired laptop, 15 fps not yet – – – –",
    "Your frames, from above 20 500.0 ms 0.6000000 m 0.7750000 m 6.800 m/s",
  ]
}

test "making the steps longer brings the chosen step back into range" {
  tab = open_still()
  tab.type("After step number", "60")
  tab.type("Length of a step", "50")
  expect tab.texts(css("#same label b")) == ["24"]
  expect rows(tab)[0].starts_with("Gaming PC, 144 fps 173 1200.0 ms")
}
