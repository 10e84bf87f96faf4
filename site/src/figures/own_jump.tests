import random
import test_tabs { BrowserTab, css, open_blank_tab, open_tab, wait }
import ../helpers {
  attribute_of, cures_on, flip, is_inside, number_of, open_still, pip_in, points_of, seek, switch,
  time_slider,
}
import ../parts/copy_link { Copier }
import ../rules/numbers { Field }

with test_tabs

// The numbers are in the fields' order.
fn type_all(tab: BrowserTab, line: Str) {
  for i, entry in line.words().list() { tab.type(Field.all[i].label, entry) }
}

fn totals(tab: BrowserTab) -> List<Text> { tab.texts(css("#own .readouts dd")) }
fn advice(tab: BrowserTab) -> Text { tab.texts(css("#own .advice p")).join("") }
fn messages(tab: BrowserTab) -> List<Text> { tab.texts(css("#own [role=alert]")) }

fn choice(tab: BrowserTab) -> Text {
  tab.texts(css("#own :is(.which, .choice .verdict)")).join(": ")
}

const row = css("#own .cells")

// Tries are numbered from 1.
fn point_at_try(tab: BrowserTab, number: Int) {
  share = (F64(number) - 0.5) / number_of(tab, "#own .cells", "aria-valuemax")
  tab.point_at(row, tab.bounding_box(row).width * share, 15.0)
}

fn sure_from(rate: Int) -> Text { "Lands at every steady rate from {rate} to 144 fps" }

test "it opens on figure 1's jump, which either cure would save" {
  tab = open_still()
  expect Field.all.map(field => tab.value(field.label))
    == ["6", "8.8", "20", "355", "155", "30", "60", "80", "500"]
  expect tab.count(css("#own [role=switch]")) == 3 and tab.count(css("#own :checked")) == 0
  expect totals(tab) == ["Lands on the ledge", "Lands in 36 of 37 tries", sure_from(39)]
  expect advice(tab) == "Ask for fixed steps or swept checks"
  expect tab.has_text(css("#own"), "Only this one long frame is tried")

  tab.type("Longest frame", "70")
  expect totals(tab)[1] == "Lands in 37 of 37 tries" and advice(tab) == "No cure is needed"
}

test "the totals follow the switches, and the advice doesn't" {
  tab = open_still()
  tab.type("Longest frame", "250")
  expect totals(tab)[1] == "Lands in 0 of 37 tries" and advice(tab) == "Ask for fixed steps"
  flip(tab, "#own", :sweeping)
  expect totals(tab)[1] == "Lands in 2 of 37 tries" and advice(tab) == "Ask for fixed steps"
  flip(tab, "#own", :sweeping)
  for cure in [Cure.fixed_steps, :blending] {
    flip(tab, "#own", cure)
    expect totals(tab) == ["Lands on the ledge", "Lands in 38 of 38 tries", sure_from(10)]
    expect advice(tab) == "Ask for fixed steps"
  }
}

test "a thin ledge needs both cures" {
  tab = open_still()
  type_all(tab, "6 8.8 20 355 155 5 60 100")
  expect totals(tab) == ["Lands on the ledge", "Lands in 0 of 37 tries", sure_from(65)]
  expect advice(tab) == "Ask for fixed steps and swept checks"
  flip(tab, "#own", :fixed_steps)
  expect totals(tab)
    == ["Goes through the ledge", "Lands in 0 of 52 tries", "Doesn't land at a steady 144 fps"]
  flip(tab, "#own", :sweeping)
  expect totals(tab)[1] == "Lands in 38 of 38 tries"
}

test "a high ledge has no cure, and a low thin one needs swept checks" {
  tab = open_still()
  tab.type("Height of its top", "160")
  expect totals(tab)[..2] == ["Lands on the ledge", "Lands in 0 of 36 tries"]
  expect advice(tab) == "No cure is enough, so retune the jump"
  flip(tab, "#own", :fixed_steps)
  expect totals(tab)[0] == "Misses the ledge"
  flip(tab, "#own", :fixed_steps)

  type_all(tab, "6 8.8 20 355 100 10 60 100")
  expect totals(tab)[1] == "Lands in 38 of 44 tries" and advice(tab) == "Ask for swept checks"
}

test "the small print under every advice says which step it means" {
  set_time_limit(120s)
  tab = open_still()
  var seen = Set<Text>()
  for line in [
    "6 8.8 20 355 155 30 60 80",
    "6 8.8 20 355 155 30 60 70",
    "6 8.8 20 355 155 30 60 250",
    "6 8.8 20 355 100 10 60 100",
    "6 8.8 20 355 155 5 60 100",
    "6 8.8 20 355 160 30 60 80",
  ] {
    type_all(tab, line)
    _ = seen.add(advice(tab))
    expect tab.texts(css("#own .advice small")) == [
      "The advice ignores the switches. Only this one long frame is tried, once in each jump. "
        + "Fixed steps here are 20 ms, and another step may get another answer.",
    ]
  }

  expect Advice.all.all(each_advice => seen.has(each_advice.label))
}

test "a bad entry gets a message in place of the results, and its field keeps the focus" {
  tab = open_still()
  for entry in ["7.9", "9.81", "abc", ""] {
    tab.type("Gravity", entry)
    expect messages(tab) == ["Gravity must be from 8 to 60 m/s², in tenths."]
    expect tab.count(css("#own :is(.verdict, svg, button)")) == 0
    expect tab.is_focused("Gravity") and tab.value("Gravity") == entry
  }

  tab.type("Gravity", "20")
  expect messages(tab) == [] and tab.is_focused("Gravity")
  expect totals(tab)[1] == "Lands in 36 of 37 tries"
}

test "the longest frame's range follows the rate, and each bad entry has its own message" {
  tab = open_still()
  tab.type("Longest frame", "32")
  tab.type(Field.rate.label, "30")
  expect messages(tab) == ["Longest frame must be from 33 to 500 ms, in whole numbers."]
  expect totals(tab) == []
  tab.type("Longest frame", "33")
  expect totals(tab)[1] == "Lands in 0 of 26 tries"

  tab.type("Run speed", "0")
  tab.type("Distance to the ledge", "355.5")
  expect messages(tab) == [
    "Run speed must be from 1 to 15 m/s, in tenths.",
    "Distance to the ledge must be from 50 to 3000 cm, in whole numbers.",
  ]
}

const cap = Field.cap.label

test "the cap is explained and comes last, and a bad one is refused like any other entry" {
  tab = open_still()
  expect tab.has_text(css("main"), "leave it at 500 if your engine has none")
  expect tab.texts(css("#own .entry label"))[7..] == ["Longest frame", "Engine's cap on a frame"]
  for entry in ["19", "501", "33.3", ""] {
    tab.type(cap, entry)
    expect messages(tab) == ["Engine's cap on a frame must be from 20 to 500 ms, in whole numbers."]
    expect tab.count(css("#own :is(.verdict, svg, button)")) == 0
    expect tab.is_focused(cap) and tab.value(cap) == entry
  }

  tab.type(cap, "20")
  expect messages(tab) == [] and totals(tab)[1] == "Lands in 37 of 37 tries"
  expect tab.value("Longest frame") == "80"
}

test "the totals, the chosen try and the advice follow the cap" {
  tab = open_still()
  for entry in ["500", "80", "72"] {
    tab.type(cap, entry)
    expect totals(tab)[1..] == ["Lands in 36 of 37 tries", sure_from(39)]
    expect choice(tab).starts_with("Try 37 of")
    expect advice(tab) == "Ask for fixed steps or swept checks"
  }

  tab.type(cap, "71")
  expect totals(tab)[1..] == ["Lands in 37 of 37 tries", sure_from(39)]
  expect choice(tab).starts_with("Try 1 of") and advice(tab) == "No cure is needed"

  type_all(tab, "6 8.8 20 355 155 30 60 250 100")
  expect totals(tab)[1] == "Lands in 0 of 37 tries" and advice(tab) == "Ask for fixed steps"
  expect tab.texts(css("#own .legend li")) == ["Misses the ledge", "Goes through the ledge"]
  flip(tab, "#own", :sweeping)
  expect totals(tab)[1] == "Lands in 3 of 37 tries"
  flip(tab, "#own", :sweeping)
  tab.type(cap, "50")
  expect totals(tab)[1] == "Lands in 37 of 37 tries" and advice(tab) == "No cure is needed"
}

test "the cap reaches the steady run and the other machines, but doesn't hurry the playback" {
  tab = open_still()
  type_all(tab, "6 8.8 20 355 155 30 15 80 33")
  expect totals(tab)[..2] == ["Misses the ledge", "Lands in 0 of 26 tries"]
  expect advice(tab) == "Ask for fixed steps"
  tab.type(cap, "25")
  expect totals(tab) == ["Lands on the ledge", "Lands in 24 of 24 tries", sure_from(10)]
  expect advice(tab) == "No cure is needed"
  expect choice(tab).starts_with("Try 1 of") and tab.texts(css("#own .time")) == ["1.61 s"]

  // She waits out the 80 ms, and then moves as far as 25 ms takes her.
  for (milliseconds, along) in [(75, 0), (80, 15)] {
    seek(tab, "#own", milliseconds)
    expect pip_in(tab, "#own").0 == along
  }
}

test "under a cap, a thin ledge needs only swept checks" {
  tab = open_still()
  type_all(tab, "6 8.8 20 355 155 5 60 100")
  expect advice(tab) == "Ask for fixed steps and swept checks"
  tab.type(cap, "33")
  expect totals(tab)[1] == "Lands in 36 of 37 tries" and advice(tab) == "Ask for swept checks"
  expect choice(tab) == "Try 37 of 37: Goes through the ledge" and tab.count(css("#own .skip")) == 1
}

fn choose_try(tab: BrowserTab, number: Int) {
  point_at_try(tab, number)
  tab.pointer_down()
  tab.pointer_up()
}

test "she lands on a ledge that's as thick as it's high, unless a move ends below the floor" {
  tab = open_still()
  type_all(tab, "6 8.8 20 200 30 30 60 70 500")
  expect totals(tab)[1..] == ["Lands in 50 of 50 tries", sure_from(13)]
  expect choice(tab).starts_with("Try 1 of") and advice(tab) == "No cure is needed"
  choose_try(tab, 49)
  expect choice(tab) == "Try 49 of 50: Lands on the ledge"
  expect tab.count(css("#own .skip")) == 0 and pip_in(tab, "#own") == (494, 30)

  tab.type("Longest frame", "80")
  expect totals(tab)[1] == "Lands in 49 of 50 tries"
  expect choice(tab) == "Try 50 of 50: Falls through the floor"
}

test "she stops at the face of a ledge that reaches the floor, with swept checks or without" {
  tab = open_still()
  type_all(tab, "6 8.8 20 200 30 30 60 500 500")
  for _ in 0..2 {
    expect choice(tab) == "Try 1 of 50: Never leaves the floor"
    expect tab.count(css("#own .skip")) == 0 and pip_in(tab, "#own") == (200, 0)
    flip(tab, "#own", :sweeping)
  }
}

test "a gap of a centimeter under the ledge is still a gap" {
  tab = open_still()
  type_all(tab, "6 8.8 20 200 30 29 60 500 500")
  expect choice(tab) == "Try 1 of 50: Never leaves the floor" and pip_in(tab, "#own") == (300, 0)
  tab.type("Longest frame", "70")
  expect totals(tab)[1] == "Lands in 48 of 50 tries"
  expect choice(tab) == "Try 49 of 50: Goes through the ledge" and pip_in(tab, "#own") == (515, 0)
}

const on_top = "She ends on top, but going through doesn't count as landing"

fn says_on_top(tab: BrowserTab) -> Bool { tab.has_text(css("#own .choice"), on_top) }

test "a try that cuts the corner and ends on top says why it doesn't count" {
  set_time_limit(120s)
  tab = open_still()
  expect choice(tab) == "Try 37 of 37: Goes through the ledge" and not says_on_top(tab)
  type_all(tab, "8 10 20 70 80 35 30 40 500")
  expect totals(tab)[1] == "Lands in 0 of 27 tries" and advice(tab) == "Ask for swept checks"
  for number in 1..=27 {
    expect choice(tab) == "Try {number} of 27: Goes through the ledge" and says_on_top(tab)
    tab.press_in(row, "right")
  }

  flip(tab, "#own", :sweeping)
  expect totals(tab)[1] == "Lands in 26 of 26 tries"
  for _ in 1..=26 {
    expect not says_on_top(tab)
    tab.press_in(row, "right")
  }
}

test "so does one that comes up from below, in full on a phone, unless it falls through the floor" {
  tab = open_still()
  tab.resize(390, 800)
  type_all(tab, "3 10 20 50 150 5 30 40 500")
  choose_try(tab, 23)
  expect choice(tab).starts_with("Try 23 of") and says_on_top(tab)
  expect is_inside(tab.bounding_box(css("#own .on-top")), tab.bounding_box(css("#own .tries")))
  expect not tab.overflows_horizontally(css("html, #own, #own .on-top"))
  tab.click("Next try")
  expect choice(tab).ends_with("Falls through the floor") and not says_on_top(tab)
}

test "whenever she's drawn on top without having landed the page says why, and the row stays put" {
  set_time_limit(120s)
  line = each("3 10 20 50 150 5 30 40", "8 10 20 70 80 35 30 120", "6 10 20 70 80 30 20 250")
  tab = open_still()
  tab.resize(390, 800)
  type_all(tab, line)
  tab.press_in(row, "home")
  place = tab.bounding_box(row)
  var said = 0
  for _ in 0..tab.count(css("#own .cells i")) {
    is_on_top = "{pip_in(tab, "#own").1}" == tab.value("Height of its top")
    expect says_on_top(tab) == (is_on_top and not choice(tab).ends_with("Lands on the ledge"))
    expect attribute_of(tab, "#own .cells", "aria-valuetext").contains(on_top) == says_on_top(tab)
    expect tab.bounding_box(row) == place
    if says_on_top(tab) { said += 1 }
    tab.press("right")
  }

  expect 0 < said < tab.count(css("#own .cells i"))
}

test "the row has each try's verdict, and the first that doesn't land is chosen" {
  tab = open_still()
  expect choice(tab) == "Try 37 of 37: Goes through the ledge"
  expect tab.bounding_box(css("#own .marker"))
    .overlaps(tab.bounding_box(css("#own .cells .through_ledge")))
  tab.type("Longest frame", "70")
  expect choice(tab) == "Try 1 of 37: Lands on the ledge"
  tab.type("Longest frame", "500")
  expect choice(tab) == "Try 1 of 37: Never leaves the floor"
  expect tab.count(css("#own .cells .through_floor")) == 36

  tab.type("Longest frame", "250")
  verdicts =
    [1, 31, 32, 35, 36, 37].map(n => attribute_of(tab, "#own .cells i:nth-child({n})", "class"))
  expect verdicts
    == ["missed", "missed", "through_ledge", "through_ledge", "through_floor", "through_floor"]
  expect tab.texts(css("#own .legend li"))
    == ["Misses the ledge", "Goes through the ledge", "Falls through the floor"]

  type_all(tab, "6 8.8 20 355 100 10 60 100")
  expect choice(tab) == "Try 39 of 44: Falls through the floor"
}

test "a try is chosen by a press, a drag, the keys or the buttons, and never past an end" {
  tab = open_still()
  point_at_try(tab, 5)
  tab.pointer_down()
  expect choice(tab) == "Try 5 of 37: Lands on the ledge"
  point_at_try(tab, 0)
  expect choice(tab).starts_with("Try 1 of")
  point_at_try(tab, 20)
  tab.pointer_up()
  point_at_try(tab, 30)
  for (key, number) in [
    ("right", 21), ("pageup", 31), ("pageup", 37), ("right", 37), ("left", 36), ("home", 1),
    ("left", 1), ("end", 37), ("pagedown", 27),
  ] {
    tab.press(key)
    expect choice(tab).starts_with("Try {number} of")
  }

  tab.click("Next try")
  tab.click("Next try")
  tab.click("Previous try")
  expect tab.attribute(row, "aria-valuetext") == "Try 28 of 37: Lands on the ledge"
}

test "a finger that's interrupted leaves the choice as it was" {
  tab = open_still()
  tab.finger_down(row, 5.0, 15.0)
  expect choice(tab).starts_with("Try 1 of")
  tab.cancel_touch()
  expect choice(tab).starts_with("Try 37 of")
}

test "any change to the case chooses afresh, even one that's then undone" {
  tab = open_still()
  tab.press_in(row, "left")
  tab.type("Longest frame", "81")
  tab.type("Longest frame", "80")
  expect choice(tab).starts_with("Try 37 of")
  tab.press_in(row, "left")
  tab.type(cap, "499")
  expect choice(tab).starts_with("Try 37 of")
  for cure in [Cure.sweeping, :fixed_steps, :blending] {
    tab.press_in(row, "end")
    flip(tab, "#own", cure)
    expect choice(tab).starts_with("Try 1 of")
  }

  // The try that was chosen no longer exists here.
  tab.press_in(row, "end")
  tab.type("Jump speed", "2")
  expect choice(tab) == "Try 1 of 11: Misses the ledge"
}

// Try 37's long frame starts at 0.6 s, and takes her 48 cm on and 38.4 cm down.
test "the picture has the chosen try beside the true curve, with its ring and its long frame" {
  tab = open_still()
  expect points_of(tab, "#own .curve")[100] == (120, 136)
  expect points_of(tab, "#own polyline.long") == [(360, 158), (360, 158), (408, 120)]
  expect tab.count(css("#own .skip")) == 1 and -155.0 < number_of(tab, "#own .skip", "cy") < -125.0
  expect pip_in(tab, "#own").1 == 0

  tab.press_in(row, "home")
  expect points_of(tab, "#own polyline.long") == [(0, 0), (0, 0), (48, 58)]
  expect tab.count(css("#own .skip")) == 0 and pip_in(tab, "#own").1 == 155
  seek(tab, "#own", 75)
  expect pip_in(tab, "#own") == (0, 0)
  tab.click(css("#own [aria-label=Play]"))
  wait(60ms)
  expect pip_in(tab, "#own") == (48, 58)
}

test "the picture follows swept checks" {
  tab = open_still()
  tab.type("Longest frame", "100")
  tab.press_in(row, "end")
  expect choice(tab).starts_with("Try 37 of")
  expect tab.count(css("#own .skip")) == 1 and pip_in(tab, "#own") == (512, 0)
  flip(tab, "#own", :sweeping)
  tab.press_in(row, "end")
  expect choice(tab).starts_with("Try 37 of")
  expect tab.count(css("#own .skip")) == 0 and pip_in(tab, "#own") == (363, 155)
}

// Try 1's long frame runs four steps of 12 cm, and blending draws her a step behind.
test "the picture follows fixed steps and blending" {
  tab = open_still()
  for (cure, at) in [(Cure.fixed_steps, (48, 62)), (:blending, (36, 48))] {
    flip(tab, "#own", cure)
    seek(tab, "#own", 90)
    expect choice(tab).starts_with("Try 1 of") and tab.texts(css("#own .time")) == ["0.09 s"]
    expect pip_in(tab, "#own") == at
  }
}

test "a paused picture that's at its end stays there, however long the next try is" {
  tab = open_still()
  tab.press_in(row, "home")
  type_all(tab, "5 6.3 9.8 450 150 20 30 120")
  expect pip_in(tab, "#own") == points_of(tab, "#own .trail").last()
  seek(tab, "#own", 100)
  tab.press_in(row, "home")
  expect tab.texts(css("#own .time")) == ["0.10 s"]
}

test "with fixed steps, a try says how much time it drops" {
  tab = open_still()
  dropped = css("#own .dropped")
  tab.type("Longest frame", "250")
  expect tab.texts(dropped) == []
  for cure in [Cure.fixed_steps, :blending] {
    flip(tab, "#own", cure)
    expect tab.texts(dropped) == ["Drops 140.0 ms"]
    tab.click("Next try")
    expect tab.texts(dropped) == ["Drops 160.0 ms"]
    expect pip_in(tab, "#own").1 == 155
  }

  tab.type("Longest frame", "500")
  expect totals(tab)[1] == "Lands in 38 of 38 tries" and tab.texts(dropped) == ["Drops 400.0 ms"]
}

test "the time that the cap cuts off is said to be dropped, with fixed steps or without" {
  tab = open_still()
  dropped = css("#own .dropped")
  type_all(tab, "6 8.8 20 355 155 30 60 250 250")
  expect tab.texts(dropped) == []
  tab.type(cap, "50")
  expect tab.texts(dropped) == ["Drops 200.0 ms"]
  flip(tab, "#own", :fixed_steps)
  expect tab.texts(dropped) == ["Drops 200.0 ms"]

  // The cap cuts 100 ms, and the limit on steps drops 40 more.
  tab.type(cap, "150")
  expect tab.texts(dropped) == ["Drops 140.0 ms"]

  // Each of the 24 frames counts for 25 ms, and they last 1600 - 66.6 + 80 ms in all.
  flip(tab, "#own", :fixed_steps)
  type_all(tab, "6 8.8 20 355 155 30 15 80 25")
  expect tab.texts(dropped) == ["Drops 1013.4 ms"]
}

// Pip is looked at where she starts and where she ends.
fn expect_whole_jump(tab: BrowserTab) {
  picture = tab.bounding_box(css("#own svg.drawing"))
  expect tab.bounding_boxes(css("#own :is(.trail, .curve, .skip)"))
    .all(box => is_inside(box, picture))
  time = time_slider("#own")
  for key in ["home", "end"] {
    tab.press_in(time, key)
    pip = tab.bounding_box(css("#own .pip"))
    expect is_inside(pip, picture) and 24.0 <= pip.height <= 60.0
  }

  expect not tab.overflows_horizontally(css("html, #own"))
}

test "a jump of 486 tries fits a desktop and a phone, and any of its tries can be chosen" {
  set_time_limit(120s)
  tab = open_still()
  type_all(tab, "8 15 8 2000 500 10 144 500")
  for (width, height) in [(1280, 860), (390, 800)] {
    tab.resize(width, height)
    tab.press_in(row, "end")
    expect choice(tab) == "Try 486 of 486: Falls through the floor"
    expect_whole_jump(tab)

    // A pointer gets within a pixel, and the buttons do the rest.
    choose_try(tab, 270)
    near = number_of(tab, "#own .cells", "aria-valuenow")
    tab.click("Next try")
    expect (near - 270.0).abs() <= 2.0
      and number_of(tab, "#own .cells", "aria-valuenow") == near + 1.0

    // She's at the top of the jump here.
    seek(tab, "#own", 1870)
    expect is_inside(tab.bounding_box(css("#own .pip")), tab.bounding_box(css("#own svg.drawing")))
  }

  flip(tab, "#own", :sweeping)
  expect totals(tab)[1] == "Lands in 486 of 486 tries"
}

test "the smallest, the steepest, the flattest and the slowest jumps fit too" {
  set_time_limit(120s)
  tab = open_still()
  tab.resize(390, 800)
  for line in [
    "1 2 60 50 10 100 10 100",
    "1 15 8 3000 1000 1 10 500",
    "15 2 8 50 1000 100 144 6",
    "1 15 60 50 10 1 60 500",
    "15 15 8 3000 1000 1 10 500 20",
  ] {
    type_all(tab, line)
    tab.press_in(row, "end")
    expect_whole_jump(tab)
  }
}

test "every field has room for its longest entry" {
  tab = open_still()
  type_all(tab, "14.5 14.5 59.5 3000 1000 100 144 500")
  for width in [340, 800, 1280] {
    tab.resize(width, 860)
    expect not tab.overflows_horizontally(css("#own .entry input"))
  }
}

test "the nine fields fill their rows, and no label is cut off" {
  tab = open_still()
  for (width, height, rows) in [(1280, 860, 9), (800, 860, 3), (390, 800, 5)] {
    tab.resize(width, height)
    boxes = tab.bounding_boxes(css("#own .entry"))
    expect boxes.size == 9 and boxes.count(box => box.x == boxes[0].x) == rows
    expect boxes.all(box => box.x + box.width <= boxes[8].x + boxes[8].width + 1.0)
    expect not tab.overflows_horizontally(css("html, #own, #own .entry, #own .entry label"))
  }
}

test "a field stays where it is while the results come and go" {
  tab = open_still()
  for (width, height) in [(1280, 860), (390, 800)] {
    tab.resize(width, height)
    tab.hover(css("#own .advice"))
    tab.type("Longest frame", "80")
    before = tab.bounding_box("Longest frame")
    tab.type("Longest frame", "8")
    expect totals(tab) == [] and tab.bounding_box("Longest frame") == before
    tab.type("Longest frame", "80")
  }
}

fn entries(tab: BrowserTab) -> Text { Field.all.map(field => tab.value(field.label)).join(" ") }

fn is_in_view(tab: BrowserTab) -> Bool { -1.0 <= tab.bounding_box(css("#own")).y < 100.0 }

// Gives the link's path and fragment.
fn copied_link(tab: BrowserTab) -> Text {
  tab.click("Copy link")
  expect tab.is_visible("Link copied")
  address = tab.copied() else panic("nothing was copied")
  expect address.starts_with("http") and address.contains("/#")
  "/#{address.cut('#').1 else ""}"
}

fn copy_real_gravity(tab: BrowserTab) -> Text {
  type_all(tab, "5 6.3 9.8 450 150 20 30 120")
  expect totals(tab)[1..] == ["Lands in 26 of 28 tries", sure_from(23)]
  expect choice(tab) == "Try 27 of 28: Goes through the ledge"
  flip(tab, "#own", :sweeping)
  expect totals(tab)[1] == "Lands in 28 of 28 tries"
  for _ in 1..5 { tab.click("Next try") }

  copied_link(tab)
}

test "a copied link opens at the figure, with the same numbers, switches and try" {
  set_time_limit(120s)
  address = copy_real_gravity(open_still())
  for (width, height) in [(1280, 860), (390, 800), (260, 443)] {
    tab = open_blank_tab()
    tab.resize(width, height)
    tab.visit(address)
    wait(200ms)
    expect is_in_view(tab) and entries(tab) == "5 6.3 9.8 450 150 20 30 120 500"
    expect cures_on(tab, "#own") == [:sweeping]
    expect choice(tab) == "Try 5 of 28: Lands on the ledge" and messages(tab) == []
    tab.close()
  }
}

fn expect_unread(tab: BrowserTab) {
  expect tab.has_text(css("#own [role=alert]"), "That link couldn't be read") and is_in_view(tab)
  expect entries(tab) == "6 8.8 20 355 155 30 60 80 500" and tab.count(css("#own :checked")) == 0
  expect choice(tab) == "Try 37 of 37: Goes through the ledge"
}

test "a bad link says so and opens the first case, and a good one replaces it every time" {
  set_time_limit(120s)
  tab = open_still()
  address = copy_real_gravity(tab)
  tab.click("Next try")
  expect not tab.is_visible("Link copied")

  bad = address.replace("gravity=9.8", "gravity=0")
  tab.visit(bad)
  for each in [tab, open_tab(bad), open_tab("/#case?run=%")] { expect_unread(each) }

  for _ in 0..2 {
    tab.type("Gravity", "30")
    expect messages(tab) == [] and tab.is_focused("Gravity")
    tab.visit(address)
    expect messages(tab) == [] and entries(tab) == "5 6.3 9.8 450 150 20 30 120 500"
  }
}

test "a copied link carries the cap, and a bad cap makes a bad link" {
  set_time_limit(120s)
  tab = open_still()
  type_all(tab, "5 6.3 9.8 450 150 20 30 120 100")
  expect totals(tab)[1] == "Lands in 27 of 28 tries"
  expect choice(tab) == "Try 28 of 28: Goes through the ledge"
  choose_try(tab, 5)
  address = copied_link(tab)

  fresh = open_tab(address)
  expect entries(fresh) == "5 6.3 9.8 450 150 20 30 120 100" and messages(fresh) == []
  expect totals(fresh)[1] == "Lands in 27 of 28 tries" and choice(fresh).starts_with("Try 5 of")
  expect_unread(open_tab(address.replace("cap=100", "cap=19")))
}

test "a link from before the cap opens with one of 500 ms, whatever had been typed" {
  set_time_limit(120s)
  older = "/#case?run=5&jump=6.3&gravity=9.8&distance=450&height=150&thickness=20&rate=30"
    + "&longest=120&try=5&fixed_steps=off&sweeping=off&blending=off"
  used = open_still()
  used.type(cap, "50")
  used.visit(older)
  for tab in [used, open_tab(older)] {
    expect entries(tab) == "5 6.3 9.8 450 150 20 30 120 500" and messages(tab) == []
    expect totals(tab)[1] == "Lands in 26 of 28 tries" and choice(tab).starts_with("Try 5 of")
  }

  expect_unread(open_tab(older.replace("&gravity=9.8", "")))
}

test "an address that isn't a link to a case is left alone" {
  tab = open_tab("/?utm_source=mail#rates")
  expect messages(tab) == [] and not is_in_view(tab)
}

const real_gravity =
  "/#case?run=5&jump=6.3&gravity=9.8&distance=450&height=150&thickness=20&rate=30"
    + "&longest=120&cap=500&try=27&fixed_steps=off&sweeping=off&blending=off"

test "the address follows each change, so a reload keeps it, and one Back leaves them all" {
  set_time_limit(120s)
  tab = open_tab("/?before")
  tab.visit(real_gravity)
  tab.type("Distance to the ledge", "400")
  flip(tab, "#own", :sweeping)
  choose_try(tab, 5)
  address = tab.address()
  expect address == copied_link(tab)

  tab.reload()
  expect entries(tab) == "5 6.3 9.8 400 150 20 30 120 500"
  expect tab.is_checked(switch("#own", :sweeping))
  expect totals(tab)[1] == "Lands in 28 of 28 tries" and choice(tab).starts_with("Try 5 of")
  tab.type("Gravity", "")
  expect tab.address() == address and tab.is_focused("Gravity")
  tab.back()
  expect tab.address() == "/?before"
}

test "Back from a link, good or bad, brings back the case that had been typed" {
  set_time_limit(120s)
  tab = open_still()
  tab.type("Longest frame", "250")
  for opened in [real_gravity.replace("gravity=9.8", "gravity=0"), real_gravity] {
    tab.visit(opened)
    if opened != real_gravity { expect_unread(tab) }
    tab.back()
    expect tab.value("Longest frame") == "250" and messages(tab) == []
    expect totals(tab)[1] == "Lands in 0 of 37 tries"
  }

  tab.forward()
  expect totals(tab)[1] == "Lands in 26 of 28 tries" and choice(tab).starts_with("Try 27 of")
}

test "the address is left alone until figure 9 is changed" {
  set_time_limit(120s)
  tab = open_still()
  for figure in ["rates", "stutter", "wall", "friction", "checkup", "books", "playground", "own"] {
    tab.press_in(time_slider("#{figure}"), "home")
  }

  for figure in ["checkup", "playground"] { flip(tab, "#{figure}", :sweeping) }

  // None of these chooses another try.
  tab.press_in(row, "end")
  choose_try(tab, 37)
  tab.finger_down(row, 5.0, 15.0)
  tab.cancel_touch()
  expect copied_link(tab) != "/" and tab.address() == "/"
  tab.type("Gravity", "")
  expect tab.address() == "/"

  for opened in [real_gravity.replace("&cap=500", ""), "/#case?run=0"] {
    tab.visit(opened)
    expect tab.address() == opened
  }
}

test "a change neither scrolls the page nor takes the focus, and the address keeps its query" {
  tab = open_tab("/?utm_source=mail")
  tab.type("Distance to the ledge", "40")
  for (target, key) in [
    (css("#own-distance"), "0"),
    (switch("#own", :sweeping), "space"),
    (row, "end"),
  ] {
    tab.focus(target)
    before = (tab.address(), tab.bounding_box(css("#own")).y)
    tab.press(key)
    wait(1s)
    expect tab.is_focused(target) and tab.bounding_box(css("#own")).y == before.1
    expect tab.address() != before.0 and tab.address().starts_with("/?utm_source=mail#case?")
  }
}

test "the address catches up with more changes than a browser allows at once" {
  set_time_limit(120s)
  tab = open_still()
  tab.focus(row)
  for i in 0..220 {
    tab.press(if i % 2 == 0 { "left" } else { "right" })
  }

  tab.press("home")
  wait(1s)
  expect tab.address() == copied_link(tab)
}

// A place in the browser's history, and the link to the case that it should show.
data Visit { address: Text, case: Text }

fn change_at_random(tab: BrowserTab, edit rng: random.Rng) {
  has_results = tab.count(row) == 1
  match rng.below(6) {
    0 => tab.type("Gravity", if has_results { "" } else { "{10 + rng.below(20)}" })
    1 => flip(tab, "#own", if rng.below(2) == 0 { :fixed_steps } else { :sweeping })
    2 if has_results =>
      tab.press_in(row, if choice(tab).starts_with("Try 1 of") { "up" } else { "down" })
    3 if has_results => choose_try(tab, if choice(tab).starts_with("Try 2 of") { 3 } else { 2 })
    else => tab.type("Longest frame", "{40 + rng.below(200)}")
  }
}

test "after any changes, links, reloads, Backs and Forwards, each place has the case it was left with" {
  set_time_limit(240s)
  var rng = random.new(each(1, 2, 3))
  tab = open_still()
  first = copied_link(tab)
  var history: List<Visit> = [Visit { address: "/", case: first }], at = 0
  for step in 0..40 {
    match rng.below(10) {
      0 | 1 if at > 0 => {
        tab.back()
        at -= 1
      }
      2 | 3 if at + 1 < history.size => {
        tab.forward()
        at += 1
      }
      4 => tab.reload()
      5 | 6 => {
        good = real_gravity.replace("distance=450", "distance={400 + step}")
        visit = match rng.below(3) {
          0 => Visit { address: good, case: good }
          1 => Visit { address: "/#case?run={step}", case: first }
          else => Visit { address: "/#part-{step}", case: history[at].case }
        }

        tab.visit(visit.address)
        at += 1
        history.truncate(at)
        history.push(visit)
      }
      else => {
        change_at_random(tab, edit rng)
        if tab.count(row) == 1 {
          history[at] = Visit { address: copied_link(tab), case: copied_link(tab) }
        }
      }
    }

    expect tab.address() == history[at].address
    expect tab.value("Gravity") == "" or copied_link(tab) == history[at].case
  }
}

type NoClipboard {}

NoClipboard is Copier {
  fn write(self, _text: Str) -> Copier.write { :refused }
}

test "if the browser won't copy the link, it's shown until the case changes"
    with Copier = NoClipboard {} {
  tab = open_still()
  tab.resize(390, 800)
  tab.click("Copy link")
  expect tab.has_text(css("#own code"), "/#case?run=6&jump=8.8&gravity=20&")
  expect not tab.is_visible("Link copied") and not tab.overflows_horizontally(css("html, #own"))
  flip(tab, "#own", :sweeping)
  expect tab.count(css("#own code")) == 0
}
