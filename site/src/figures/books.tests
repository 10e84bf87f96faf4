import test_tabs { BrowserTab, css }
import ../helpers { attribute_of, drag_boundary, open_still, pip_in, points_of, seek }

with test_tabs

// In order: elapsed, simulated, carried over and dropped.
fn books(tab: BrowserTab) -> List<Text> { tab.texts(css("#books dd")) }

// Where these parts of the row of steps begin, in milliseconds on the strip above them.
fn starts_of(tab: BrowserTab, parts: Str) -> List<F64> {
  strip = tab.bounding_box(css("#books .strip"))
  boxes = tab.bounding_boxes(css("#books .steps {parts}"))
  boxes.map(box => ((box.x - strip.x) / strip.width * 1200.0).round())
}

// The stutter is from 200 to 390 ms, so nine steps are due and five are allowed.
test "the books follow the clock, through a stutter that drops four steps" {
  tab = open_still()
  expect books(tab) == ["1200.0 ms", "1120.0 ms", "0.0 ms", "80.0 ms"]
  expect tab.texts(css("#books .story")) == [
    "The longest frame takes 190.0 ms, and is handed 0.0 ms. It runs 5 steps, drops 80.0 ms and carries 10.0 ms over. Lands on the ledge.",
  ]
  seek(tab, "#books", 35)
  expect books(tab) == ["33.3 ms", "20.0 ms", "13.3 ms", "0.0 ms"]

  // She's drawn 13.3 / 20 of the way through her first step, which goes to (12, 16.8).
  expect pip_in(tab, "#books") == (8, 11)
  seek(tab, "#books", 385)
  expect books(tab) == ["200.0 ms", "200.0 ms", "0.0 ms", "0.0 ms"]
  seek(tab, "#books", 390)
  expect books(tab) == ["390.0 ms", "300.0 ms", "10.0 ms", "80.0 ms"]
}

test "the row of steps has the dropped ones at the stutter's end, and the carried time after them" {
  tab = open_still()
  seek(tab, "#books", 390)
  strip = tab.bounding_box(css("#books .strip"))
  carried = tab.bounding_box(css("#books .steps .carried"))
  expect starts_of(tab, ".dropped") == [300.0, 320.0, 340.0, 360.0]
  expect starts_of(tab, ".carried") == [380.0]
  expect (carried.width / strip.width * 1200.0).round() == 10.0
  expect tab.count(css("#books .steps .simulated")) == 56
}

// By 390 ms, 30 ms steps have made 13 whole ones, and the stutter's seven were two too many.
test "the row of steps lines up with the frames when the steps are another length" {
  tab = open_still()
  tab.type("Length of a step", "30")
  seek(tab, "#books", 390)
  expect books(tab) == ["390.0 ms", "330.0 ms", "0.0 ms", "60.0 ms"]
  expect starts_of(tab, ".dropped") == [330.0, 360.0] and starts_of(tab, ".to-come") == [390.0]
  seek(tab, "#books", 420)
  expect starts_of(tab, ".carried") == [390.0] and starts_of(tab, ".to-come") == [390.0]
  expect tab.count(css("#books .steps .simulated")) == 38
}

// The new stutter is from 600 to 899.6 ms, so 14 steps are due.
test "the story is about the longest frame alone, though an earlier one dropped time too" {
  tab = open_still()
  drag_boundary(tab, "#books", 616.6, 900.0)
  expect books(tab)[3] == "260.0 ms"
  expect tab.has_text(
    css("#books .story"),
    "It runs 5 steps, drops 180.0 ms and carries 19.6 ms over.",
  )
}

// The second frame ends 13.3 ms after the first step, which goes to (12, 16.8).
test "a thread joins each boundary to where Pip was drawn, which is between the dots" {
  threads = attribute_of(open_still(), "#books .threads", "d")
  expect threads.starts_with("M0,80L0,0M9.96,80L0,0M19.98,80L7.98,-11.17M")
}

test "a cruel stutter makes Pip late, and moves no dot" {
  tab = open_still()
  before = points_of(tab, "#books .trail")
  drag_boundary(tab, "#books", 390.0, 1000.0)
  expect books(tab) == ["1200.0 ms", "500.0 ms", "0.0 ms", "700.0 ms"]
  expect points_of(tab, "#books .trail") == before[..26]
  expect tab.has_text(css("#books .story"), "Still in the air.")
}

test "a higher limit drops nothing, a longer step changes the jump, and Reset undoes both" {
  tab = open_still()
  tab.type("Most steps in a frame", "9")
  expect books(tab) == ["1200.0 ms", "1200.0 ms", "0.0 ms", "0.0 ms"]
  tab.type("Length of a step", "35")
  expect books(tab) == ["1200.0 ms", "1190.0 ms", "10.0 ms", "0.0 ms"]
  expect tab.texts(css("#books .story")) == [
    "The longest frame takes 190.0 ms, and is handed 25.0 ms. It runs 6 steps, drops 0.0 ms and carries 5.0 ms over. Misses the ledge.",
  ]
  tab.click(css("#books button", text: "Reset"))
  expect books(tab)[3] == "80.0 ms" and tab.value("Length of a step") == "20"
}

test "the shortest step with the lowest limit drops most of the time" {
  tab = open_still()
  tab.type("Length of a step", "5")
  tab.type("Most steps in a frame", "1")
  expect books(tab) == ["1200.0 ms", "310.0 ms", "0.0 ms", "890.0 ms"]
  expect tab.texts(css("#books .verdict")) == ["Still in the air."]
}

test "Reset brings the handle back to the stutter" {
  tab = open_still()
  drag_boundary(tab, "#books", 616.6, 900.0)
  tab.click(css("#books button", text: "Reset"))
  expect attribute_of(tab, "#books .strip", "aria-valuetext") == "at 390.0 ms"
}

// With steps this long she comes down 35 cm in one of them, and the floor is only 30 cm thick.
test "swept checks are on, so long steps miss the ledge and don't go through the floor" {
  tab = open_still()
  tab.type("Length of a step", "40")
  expect tab.texts(css("#books .verdict")) == ["Misses the ledge."]
  expect tab.count(css("#books .skip")) == 0 and pip_in(tab, "#books").1 == 0
}
