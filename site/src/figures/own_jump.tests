import test_tabs { BrowserTab, css }
import ../helpers { open_still }
import ../rules/numbers { Field }

with test_tabs

// The numbers are in the fields' order.
fn type_all(tab: BrowserTab, line: Str) {
  for i, entry in line.words().list() { tab.type(Field.all[i].label, entry) }
}

fn flip(tab: BrowserTab, cure: Cure) { tab.click(css("#own [name={cure.name}]")) }
fn totals(tab: BrowserTab) -> List<Text> { tab.texts(css("#own .readouts dd")) }
fn advice(tab: BrowserTab) -> Text { tab.texts(css("#own .advice p")).join("") }
fn messages(tab: BrowserTab) -> List<Text> { tab.texts(css("#own [role=alert]")) }

fn sure_from(rate: Int) -> Text { "Lands at every steady rate from {rate} to 144 fps" }

test "it opens on figure 1's jump, which either cure would save" {
  tab = open_still()
  expect Field.all.map(field => tab.value(field.label))
    == ["6", "8.8", "20", "355", "155", "30", "60", "80"]
  expect tab.count(css("#own [role=switch]")) == 3 and tab.count(css("#own :checked")) == 0
  expect totals(tab) == ["Lands on the ledge", "Lands in 36 of 37 tries", sure_from(39)]
  expect advice(tab) == "Ask for fixed steps or swept checks"
  expect tab.has_text(css("#own"), "Only this one long frame is tried")

  tab.type("Longest frame", "70")
  expect totals(tab)[1] == "Lands in 37 of 37 tries" and advice(tab) == "No cure is needed"
}

test "the totals follow the switches, and the advice doesn't" {
  tab = open_still()
  tab.type("Longest frame", "250")
  expect totals(tab)[1] == "Lands in 0 of 37 tries" and advice(tab) == "Ask for fixed steps"
  flip(tab, :sweeping)
  expect totals(tab)[1] == "Lands in 2 of 37 tries" and advice(tab) == "Ask for fixed steps"
  flip(tab, :sweeping)
  for cure in [Cure.fixed_steps, :blending] {
    flip(tab, cure)
    expect totals(tab) == ["Lands on the ledge", "Lands in 38 of 38 tries", sure_from(10)]
    expect advice(tab) == "Ask for fixed steps"
  }
}

test "a thin ledge needs both cures" {
  tab = open_still()
  type_all(tab, "6 8.8 20 355 155 5 60 100")
  expect totals(tab) == ["Lands on the ledge", "Lands in 0 of 37 tries", sure_from(65)]
  expect advice(tab) == "Ask for fixed steps and swept checks"
  flip(tab, :fixed_steps)
  expect totals(tab)
    == ["Goes through the ledge", "Lands in 0 of 52 tries", "Doesn't land at a steady 144 fps"]
  flip(tab, :sweeping)
  expect totals(tab)[1] == "Lands in 38 of 38 tries"
}

test "a high ledge has no cure, and a low thin one needs swept checks" {
  tab = open_still()
  tab.type("Height of its top", "160")
  expect totals(tab)[..2] == ["Lands on the ledge", "Lands in 0 of 36 tries"]
  expect advice(tab) == "No cure is enough, so retune the jump"
  flip(tab, :fixed_steps)
  expect totals(tab)[0] == "Misses the ledge"
  flip(tab, :fixed_steps)

  type_all(tab, "6 8.8 20 355 100 10 60 100")
  expect totals(tab)[1] == "Lands in 38 of 44 tries" and advice(tab) == "Ask for swept checks"
}

test "a bad entry gets a message in place of the results, and its field keeps the focus" {
  tab = open_still()
  for entry in ["7.9", "9.81", "abc", ""] {
    tab.type("Gravity", entry)
    expect messages(tab) == ["Gravity must be from 8 to 60 m/s², in tenths."]
    expect tab.count(css("#own :is(.verdict, svg, button)")) == 0
    expect tab.is_focused("Gravity") and tab.value("Gravity") == entry
  }

  tab.type("Gravity", "20")
  expect messages(tab) == [] and tab.is_focused("Gravity")
  expect totals(tab)[1] == "Lands in 36 of 37 tries"
}

test "the longest frame's range follows the rate, and each bad entry has its own message" {
  tab = open_still()
  tab.type("Longest frame", "32")
  tab.type(Field.rate.label, "30")
  expect messages(tab) == ["Longest frame must be from 33 to 500 ms, in whole numbers."]
  expect totals(tab) == []
  tab.type("Longest frame", "33")
  expect totals(tab)[1] == "Lands in 0 of 26 tries"

  tab.type("Run speed", "0")
  tab.type("Distance to the ledge", "355.5")
  expect messages(tab) == [
    "Run speed must be from 1 to 15 m/s, in tenths.",
    "Distance to the ledge must be from 50 to 3000 cm, in whole numbers.",
  ]
}
