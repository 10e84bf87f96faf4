// Figure 9's row of tries: choosing one, and what's said about it.
import test_tabs { BrowserTab, css }
import ../helpers { attribute_of, flip, is_inside, open_still, pip_in }
import ../own_jump_helpers { advice, cap, choice, choose_try, point_at_try, row, totals, type_all }
import ../rules/cures { Cure }

with test_tabs

test "the row has each try's verdict, and the first that doesn't land is chosen" {
  tab = open_still()
  expect choice(tab) == "Try 37 of 37: Goes through the ledge"
  expect tab.bounding_box(css("#own .marker"))
    .overlaps(tab.bounding_box(css("#own .cells .through_ledge")))
  tab.type("Longest frame", "70")
  expect choice(tab) == "Try 1 of 37: Lands on the ledge"
  tab.type("Longest frame", "500")
  expect choice(tab) == "Try 1 of 37: Never leaves the floor"
  expect tab.count(css("#own .cells .through_floor")) == 36

  tab.type("Longest frame", "250")
  verdicts =
    [1, 31, 32, 35, 36, 37].map(n => attribute_of(tab, "#own .cells i:nth-child({n})", "class"))
  expect verdicts
    == ["missed", "missed", "through_ledge", "through_ledge", "through_floor", "through_floor"]
  expect tab.texts(css("#own .legend li"))
    == ["Misses the ledge", "Goes through the ledge", "Falls through the floor"]

  type_all(tab, "6 8.8 20 355 100 10 60 100")
  expect choice(tab) == "Try 39 of 44: Falls through the floor"
}

test "a try is chosen by a press, a drag, the keys or the buttons, and never past an end" {
  tab = open_still()
  point_at_try(tab, 5)
  tab.pointer_down()
  expect choice(tab) == "Try 5 of 37: Lands on the ledge"
  point_at_try(tab, 0)
  expect choice(tab).starts_with("Try 1 of")
  point_at_try(tab, 20)
  tab.pointer_up()
  point_at_try(tab, 30)
  for (key, number) in [
    ("right", 21), ("pageup", 31), ("pageup", 37), ("right", 37), ("left", 36), ("home", 1),
    ("left", 1), ("end", 37), ("pagedown", 27),
  ] {
    tab.press(key)
    expect choice(tab).starts_with("Try {number} of")
  }

  tab.click("Next try")
  tab.click("Next try")
  tab.click("Previous try")
  expect tab.attribute(row, "aria-valuetext") == "Try 28 of 37: Lands on the ledge"
}

test "a finger that's interrupted leaves the choice as it was" {
  tab = open_still()
  tab.finger_down(row, 5.0, 15.0)
  expect choice(tab).starts_with("Try 1 of")
  tab.cancel_touch()
  expect choice(tab).starts_with("Try 37 of")
}

test "any change to the case chooses afresh, even one that's then undone" {
  tab = open_still()
  tab.press_in(row, "left")
  tab.type("Longest frame", "81")
  tab.type("Longest frame", "80")
  expect choice(tab).starts_with("Try 37 of")
  tab.press_in(row, "left")
  tab.type(cap, "499")
  expect choice(tab).starts_with("Try 37 of")
  for cure in [Cure.sweeping, :fixed_steps, :blending] {
    tab.press_in(row, "end")
    flip(tab, "#own", cure)
    expect choice(tab).starts_with("Try 1 of")
  }

  // The try that was chosen no longer exists here.
  tab.press_in(row, "end")
  tab.type("Jump speed", "2")
  expect choice(tab) == "Try 1 of 11: Misses the ledge"
}

const on_top = "She ends on top, but going through doesn't count as landing"

fn says_on_top(tab: BrowserTab) -> Bool { tab.has_text(css("#own .choice"), on_top) }

test "a try that cuts the corner and ends on top says why it doesn't count" {
  set_time_limit(120s)
  tab = open_still()
  expect choice(tab) == "Try 37 of 37: Goes through the ledge" and not says_on_top(tab)
  type_all(tab, "8 10 20 70 80 35 30 40 500")
  expect totals(tab)[1] == "Lands in 0 of 27 tries" and advice(tab) == "Ask for swept checks"
  for number in 1..=27 {
    expect choice(tab) == "Try {number} of 27: Goes through the ledge" and says_on_top(tab)
    tab.press_in(row, "right")
  }

  flip(tab, "#own", :sweeping)
  expect totals(tab)[1] == "Lands in 26 of 26 tries"
  for _ in 1..=26 {
    expect not says_on_top(tab)
    tab.press_in(row, "right")
  }
}

test "so does one that comes up from below, in full on a phone, unless it falls through the floor" {
  tab = open_still()
  tab.resize(390, 800)
  type_all(tab, "3 10 20 50 150 5 30 40 500")
  choose_try(tab, 23)
  expect choice(tab).starts_with("Try 23 of") and says_on_top(tab)
  expect is_inside(tab.bounding_box(css("#own .on-top")), tab.bounding_box(css("#own .tries")))
  expect not tab.overflows_horizontally(css("html, #own, #own .on-top"))
  tab.click("Next try")
  expect choice(tab).ends_with("Falls through the floor") and not says_on_top(tab)
}

test "the sentence about ending on top follows the switches" {
  set_time_limit(120s)
  tab = open_still()
  type_all(tab, "7 10 20 80 100 15 30 100 500")
  for (tries, rings, end, is_said) in [(26, 2, (672, 0), false), (27, 1, (605, 100), true)] {
    expect advice(tab) == "Ask for swept checks"
    expect tab.count(css("#own .skip")) == rings and pip_in(tab, "#own") == end
    for number in 1..=tries {
      expect choice(tab) == "Try {number} of {tries}: Goes through the ledge"
      expect says_on_top(tab) == is_said
      tab.press_in(row, "right")
    }

    flip(tab, "#own", :fixed_steps)
  }
}

test "whenever she's drawn on top without having landed the page says why, and the row stays put" {
  set_time_limit(120s)
  line = each("3 10 20 50 150 5 30 40", "8 10 20 70 80 35 30 120", "6 10 20 70 80 30 20 250")
  tab = open_still()
  tab.resize(390, 800)
  type_all(tab, line)
  tab.press_in(row, "home")
  place = tab.bounding_box(row)
  var said = 0
  for _ in 0..tab.count(css("#own .cells i")) {
    is_on_top = "{pip_in(tab, "#own").1}" == tab.value("Height of its top")
    expect says_on_top(tab) == (is_on_top and not choice(tab).ends_with("Lands on the ledge"))
    expect attribute_of(tab, "#own .cells", "aria-valuetext").contains(on_top) == says_on_top(tab)
    expect tab.bounding_box(row) == place
    if says_on_top(tab) { said += 1 }
    tab.press("right")
  }

  expect 0 < said < tab.count(css("#own .cells i"))
}
