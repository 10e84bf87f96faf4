import test_tabs { BrowserTab, css }
import ../helpers { attribute_of, drag_boundary, number_of, open_still, point_at_time, points_of }

with test_tabs

const strip = css("#stutter .strip")
const reset = css("#stutter button", text: "Reset")
const reason = css("#stutter .reason")

// The jump peaks at 433 ms, by when 22 frames have lost 6.1 cm and the stutter 3.6 cm.
const at_first: List<Text> = ["Lands on the ledge", "60.0 ms", "58 fps", "10 cm"]

fn readouts(tab: BrowserTab) -> List<Text> { tab.texts(css("#stutter dd")) }

// Where the nth ring is, in whole centimeters across and up.
fn ring(tab: BrowserTab, n: Int) -> (F64, F64) {
  circle = "#stutter .skip:nth-of-type({n})"
  (number_of(tab, circle, "cx").round(), -number_of(tab, circle, "cy").round())
}

test "the figure starts with a small stutter that does no harm" {
  tab = open_still()
  expect readouts(tab) == at_first and tab.is_disabled(reset)
  expect tab.texts(css("#stutter .length")) == ["60.0 ms"]
  expect tab.count(css("#stutter .frame")) == 70
}

// The 150 ms frame loses 22.5 cm, and twelve before it lose 3.3 cm, from a true height of 185.5.
test "stretching the stutter makes Pip miss the ledge, and ticks that dare off" {
  tab = open_still()
  drag_boundary(tab, "#stutter", 260.0, 350.0)
  expect readouts(tab) == ["Misses the ledge", "150.0 ms", "53 fps", "27 cm"]
  expect points_of(tab, "#stutter .trail")[12..14] == [(120, 133), (210, 160)]
  expect tab.count(css("#stutter .done")) == 1
  expect tab.has_text(css("#stutter .done"), "miss the ledge")

  tab.click(reset)
  expect readouts(tab) == at_first and tab.count(css("#stutter .done")) == 1
}

// The first boundary is at 16.6 ms. A first frame of 436.6 ms leaves her 0.068 m/s, to rise 3 cm.
test "a first frame that takes the whole jump is explained, and wins the dare to miss the ledge" {
  tab = open_still()
  expect not tab.is_visible(reason)
  drag_boundary(tab, "#stutter", 16.6, 446.6)
  expect readouts(tab) == ["Never leaves the floor", "446.6 ms", "38 fps", "194 cm"]
  expect tab.texts(css("#stutter dd.tone-warn")) == ["Never leaves the floor"]
  expect tab.has_text(reason, "its gravity used up her whole jump before she moved")
  expect tab.count(css("#stutter .done")) == 1
  expect tab.has_text(css("#stutter .done"), "miss the ledge")

  tab.press("left")
  expect readouts(tab) == ["Misses the ledge", "436.6 ms", "38 fps", "191 cm"]
  expect not tab.is_visible(reason)
}

// The boundary from 260 ms swallows those before it, and so becomes the first.
test "a first frame of exactly 440 ms takes the whole jump too" {
  tab = open_still()
  drag_boundary(tab, "#stutter", 260.0, 10.0)
  drag_boundary(tab, "#stutter", 10.0, 440.0)
  expect readouts(tab)[..2] == ["Never leaves the floor", "440.0 ms"] and tab.is_visible(reason)
}

test "the strip stays put while the explanation comes and goes during a drag" {
  (width, height) = each((1280, 860), (390, 800))
  tab = open_still()
  tab.resize(width, height)
  point_at_time(tab, "#stutter", 16.6)
  place = tab.bounding_box(strip)
  tab.pointer_down()
  for ms in [500.0, 400.0, 1100.0] {
    point_at_time(tab, "#stutter", ms)
    expect tab.is_visible(reason) == (ms > 440.0) and tab.bounding_box(strip) == place
  }
}

test "each ‘show me’ does what it says, and doesn't count as the reader's own" {
  tab = open_still()
  tab.click("Show me how to miss the ledge")
  expect readouts(tab)[0] == "Misses the ledge" and tab.count(css("#stutter .skip")) == 0
  tab.click("Show me how to go through the ledge")
  expect readouts(tab)[0] == "Goes through the ledge" and tab.count(css("#stutter .skip")) == 1
  tab.click("Show me how to go through the floor")
  expect readouts(tab)[0] == "Falls through the floor"
  expect tab.count(css("#stutter .done")) == 0
  expect tab.attribute(strip, "aria-valuetext") == "at 770.0 ms"
}

test "a click on the strip after ‘show me’ doesn't tick the dare off" {
  tab = open_still()
  tab.click("Show me how to go through the floor")
  tab.click(strip)
  expect readouts(tab)[0] == "Falls through the floor" and tab.count(css("#stutter .done")) == 0
}

type Gesture = click | tap | drag_and_return | give_up | choose | drag | arrow

fn make(tab: BrowserTab, gesture: Gesture) {
  point_at_time(tab, "#stutter", 1100.0)
  match gesture {
    :click => tab.click(strip)
    :tap => tab.tap(strip)
    :drag_and_return | :give_up => {
      tab.pointer_down()
      point_at_time(tab, "#stutter", 1000.0)
      if gesture == :give_up { tab.press("escape") } else { point_at_time(tab, "#stutter", 1100.0) }
      tab.pointer_up()
    }
    :choose => tab.press_in(strip, "shift+right")
    :drag => drag_boundary(tab, "#stutter", 1100.0, 1105.0)
    :arrow => tab.press_in(strip, "right")
  }
}

test "a gesture ticks a dare off if it changes the frames, and only then" {
  gesture = each(Gesture.all)
  tab = open_still()
  tab.click("Show me how to miss the ledge")
  shown = attribute_of(tab, "#stutter .threads", "d")
  make(tab, gesture)
  has_changed = attribute_of(tab, "#stutter .threads", "d") != shown
  expect has_changed == (gesture is :drag | :arrow)
  expect (tab.count(css("#stutter .done")) == 1) == has_changed
}

test "‘show me’ brings the handle to its stutter, though the reader had taken it elsewhere" {
  tab = open_still()
  drag_boundary(tab, "#stutter", 260.0, 350.0)
  tab.click("Show me how to go through the ledge")
  expect tab.attribute(strip, "aria-valuetext") == "at 750.0 ms"
}

test "after any gesture, new frames come with the handle at the end of their stutter" {
  gesture = each(Gesture.all)
  tab = open_still()
  tab.click("Show me how to miss the ledge")
  make(tab, gesture)
  tab.click("Show me how to go through the floor")
  expect tab.attribute(strip, "aria-valuetext") == "at 770.0 ms"
  make(tab, gesture)
  tab.click(reset)
  expect tab.attribute(strip, "aria-valuetext") == "at 260.0 ms"
}

// That frame goes from (360, 158) to (540, −118). The ledge is from 125 to 155 cm up, and the floor
// from −30 to 0.
test "a move through both the ledge and the floor has a ring in the middle of each" {
  tab = open_still()
  tab.click("Show me how to go through the ledge")
  drag_boundary(tab, "#stutter", 750.0, 900.0)
  expect tab.texts(css("#stutter .length")) == ["300.0 ms"]
  expect points_of(tab, "#stutter .skipping") == [(360, 158), (540, -118)]
  expect tab.count(css("#stutter .skip")) == 2
  expect [1, 2].map(n => ring(tab, n)) == [(473.0, -15.0), (372.0, 140.0)]
}

// The second stutter is the last frame, from 770 ms to the end.
test "every move that goes through something has its ring, even the last" {
  tab = open_still()
  tab.click("Show me how to go through the ledge")
  drag_boundary(tab, "#stutter", 1183.3, 770.0)
  expect tab.count(css("#stutter .length")) == 2 and tab.count(css("#stutter .skipping")) == 2
  expect tab.count(css("#stutter .skip")) == 2
  expect [1, 2].map(n => ring(tab, n).1) == [140.0, -15.0]
}

test "a drag that comes back, or is given up with Escape, changes nothing" {
  tab = open_still()
  point_at_time(tab, "#stutter", 260.0)
  tab.pointer_down()
  point_at_time(tab, "#stutter", 900.0)
  expect readouts(tab)[0] == "Falls through the floor"
  point_at_time(tab, "#stutter", 260.0)
  expect readouts(tab) == at_first

  point_at_time(tab, "#stutter", 900.0)
  tab.press("escape")
  point_at_time(tab, "#stutter", 950.0)
  tab.pointer_up()
  expect readouts(tab) == at_first and tab.count(css("#stutter .done")) == 0
}

test "a drag far past either end stops just short of it" {
  tab = open_still()
  drag_boundary(tab, "#stutter", 260.0, 1350.0)
  expect tab.attribute(strip, "aria-valuetext") == "at 1196.0 ms"
  drag_boundary(tab, "#stutter", 1190.0, -150.0)
  expect tab.count(css("#stutter .frame")) == 2 and readouts(tab)[1] == "1196.0 ms"
}

test "a second finger is ignored, and an interrupted touch is undone" {
  tab = open_still()
  width = tab.bounding_box(strip).width
  tab.finger_down(strip, width * 260.0 / 1200.0, 30.0)
  tab.finger_move(strip, width * 400.0 / 1200.0, 30.0)
  stretched = readouts(tab)
  expect stretched[0] == "Misses the ledge"
  tab.finger_down(strip, width * 0.8, 30.0, finger: 2)
  tab.finger_up(finger: 2)
  expect readouts(tab) == stretched
  tab.cancel_touch()
  expect readouts(tab) == at_first
}

test "the arrow keys move the handle, and with Shift they choose another boundary" {
  tab = open_still()
  for _ in 0..9 { tab.press_in(strip, "right") }

  expect readouts(tab)[..2] == ["Misses the ledge", "150.0 ms"]
  expect tab.count(css("#stutter .done")) == 1
  tab.press("shift+left")
  expect tab.attribute(strip, "aria-valuetext") == "at 200.0 ms"
  tab.press("left")
  expect readouts(tab)[1] == "160.0 ms"
}

test "a press on the edge of the handle takes the handle, and one further off takes a boundary" {
  tab = open_still()
  drag_boundary(tab, "#stutter", 272.0, 362.0)
  expect tab.texts(css("#stutter .length")) == ["150.0 ms"]
  drag_boundary(tab, "#stutter", 903.0, 1003.0)
  expect tab.texts(css("#stutter .length")) == ["150.0 ms", "116.7 ms"]
}

// The first frame is 16.6 ms, and takes her 9.96 cm along and 14.06 cm up.
test "the scene lines up with the strip, and a thread joins each boundary to its dot" {
  tab = open_still()
  band = tab.bounding_box(css("#stutter svg .stutter"))
  frame = tab.bounding_box(css("#stutter .frame.stutter"))
  expect (band.x - frame.x).abs() < 1.0 and (band.width - frame.width).abs() < 1.0
  threads = attribute_of(tab, "#stutter .threads", "d")
  expect threads.starts_with("M0,80L0,0M9.96,80L9.96,-14.06M")
}
