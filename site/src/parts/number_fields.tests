// Figure 9's fields: what they refuse, and how they're laid out.
import test_tabs { css }
import ../helpers { open_still }
import ../own_jump_helpers { cap, messages, totals, type_all }

with test_tabs

test "a bad entry gets a message in place of the results, and its field keeps the focus" {
  tab = open_still()
  for entry in ["7.9", "9.81", "abc", ""] {
    tab.type("Gravity", entry)
    expect messages(tab) == ["Gravity must be from 8 to 60 m/s², in tenths."]
    expect tab.count(css("#own :is(.verdict, svg, button)")) == 0
    expect tab.is_focused("Gravity") and tab.value("Gravity") == entry
  }

  tab.type("Gravity", "20")
  expect messages(tab) == [] and tab.is_focused("Gravity")
  expect totals(tab)[1] == "Lands in 36 of 37 tries"
}

test "the longest frame's range follows the rate, and each bad entry has its own message" {
  tab = open_still()
  tab.type("Longest frame", "32")
  tab.type(Field.rate.label, "30")
  expect messages(tab) == ["Longest frame must be from 33 to 500 ms, in whole numbers."]
  expect totals(tab) == []
  tab.type("Longest frame", "33")
  expect totals(tab)[1] == "Lands in 0 of 26 tries"

  tab.type("Run speed", "0")
  tab.type("Distance to the ledge", "355.5")
  expect messages(tab) == [
    "Run speed must be from 1 to 15 m/s, in tenths.",
    "Distance to the ledge must be from 50 to 3000 cm, in whole numbers.",
  ]
}

test "the cap is explained and comes last, and a bad one is refused like any other entry" {
  tab = open_still()
  expect tab.has_text(css("main"), "leave it at 500 if your engine has none")
  expect tab.texts(css("#own .entry label"))[7..] == ["Longest frame", "Engine's cap on a frame"]
  for entry in ["19", "501", "33.3", ""] {
    tab.type(cap, entry)
    expect messages(tab) == ["Engine's cap on a frame must be from 20 to 500 ms, in whole numbers."]
    expect tab.count(css("#own :is(.verdict, svg, button)")) == 0
    expect tab.is_focused(cap) and tab.value(cap) == entry
  }

  tab.type(cap, "20")
  expect messages(tab) == [] and totals(tab)[1] == "Lands in 37 of 37 tries"
  expect tab.value("Longest frame") == "80"
}

test "every field has room for its longest entry" {
  tab = open_still()
  type_all(tab, "14.5 14.5 59.5 3000 1000 100 144 500")
  for width in [340, 800, 1280] {
    tab.resize(width, 860)
    expect not tab.overflows_horizontally(css("#own .entry input"))
  }
}

test "the nine fields fill their rows, and no label is cut off" {
  tab = open_still()
  for (width, height, rows) in [(1280, 860, 9), (800, 860, 3), (390, 800, 5)] {
    tab.resize(width, height)
    boxes = tab.bounding_boxes(css("#own .entry"))
    expect boxes.size == 9 and boxes.count(box => box.x == boxes[0].x) == rows
    expect boxes.all(box => box.x + box.width <= boxes[8].x + boxes[8].width + 1.0)
    expect not tab.overflows_horizontally(css("html, #own, #own .entry, #own .entry label"))
  }
}

test "a field stays where it is while the results come and go" {
  tab = open_still()
  for (width, height) in [(1280, 860), (390, 800)] {
    tab.resize(width, height)
    tab.hover(css("#own .advice"))
    tab.type("Longest frame", "80")
    before = tab.bounding_box("Longest frame")
    tab.type("Longest frame", "8")
    expect totals(tab) == [] and tab.bounding_box("Longest frame") == before
    tab.type("Longest frame", "80")
  }
}
