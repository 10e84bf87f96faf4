// What figure 9 makes of a case: its totals, its advice and the time that a try drops. The fields,
// the row of tries, the picture and the address each have their tests beside them.
import test_tabs { css }
import ../helpers { flip, open_still, pip_in, points_of, seek }
import ../own_jump_helpers { advice, cap, choice, choose_try, sure_from, totals, type_all }
import ../rules/numbers { Field }

with test_tabs

test "it opens on figure 1's jump, which either cure would save" {
  tab = open_still()
  expect Field.all.map(field => tab.value(field.label))
    == ["6", "8.8", "20", "355", "155", "30", "60", "80", "500"]
  expect tab.count(css("#own [role=switch]")) == 3 and tab.count(css("#own :checked")) == 0
  expect totals(tab) == ["Lands on the ledge", "Lands in 36 of 37 tries", sure_from(39)]
  expect advice(tab) == "Ask for fixed steps or swept checks"
  expect tab.has_text(css("#own"), "Only this one long frame is tried")

  tab.type("Longest frame", "70")
  expect totals(tab)[1] == "Lands in 37 of 37 tries" and advice(tab) == "No cure is needed"
}

test "README.md's example runs as shown" {
  tab = open_still()
  type_all(tab, "5 6.3 9.8 450 150 20 30 120 500")
  expect totals(tab)[..2] == ["Lands on the ledge", "Lands in 26 of 28 tries"]
  expect choice(tab) == "Try 27 of 28: Goes through the ledge"
  expect advice(tab) == "Ask for fixed steps or swept checks"
  flip(tab, "#own", :sweeping)
  expect totals(tab)[1] == "Lands in 28 of 28 tries"
}

test "the totals follow the switches, and the advice doesn't" {
  tab = open_still()
  tab.type("Longest frame", "250")
  expect totals(tab)[1] == "Lands in 0 of 37 tries" and advice(tab) == "Ask for fixed steps"
  flip(tab, "#own", :sweeping)
  expect totals(tab)[1] == "Lands in 2 of 37 tries" and advice(tab) == "Ask for fixed steps"
  flip(tab, "#own", :sweeping)
  for cure in [Cure.fixed_steps, :blending] {
    flip(tab, "#own", cure)
    expect totals(tab) == ["Lands on the ledge", "Lands in 38 of 38 tries", sure_from(10)]
    expect advice(tab) == "Ask for fixed steps"
  }
}

test "a thin ledge needs both cures" {
  tab = open_still()
  type_all(tab, "6 8.8 20 355 155 5 60 100")
  expect totals(tab) == ["Lands on the ledge", "Lands in 0 of 37 tries", sure_from(65)]
  expect advice(tab) == "Ask for fixed steps and swept checks"
  flip(tab, "#own", :fixed_steps)
  expect totals(tab)
    == ["Goes through the ledge", "Lands in 0 of 52 tries", "Doesn't land at a steady 144 fps"]
  flip(tab, "#own", :sweeping)
  expect totals(tab)[1] == "Lands in 38 of 38 tries"
}

test "a high ledge has no cure, and a low thin one needs swept checks" {
  tab = open_still()
  tab.type("Height of its top", "160")
  expect totals(tab)[..2] == ["Lands on the ledge", "Lands in 0 of 36 tries"]
  expect advice(tab) == "No cure is enough, so retune the jump"
  flip(tab, "#own", :fixed_steps)
  expect totals(tab)[0] == "Misses the ledge"
  flip(tab, "#own", :fixed_steps)

  type_all(tab, "6 8.8 20 355 100 10 60 100")
  expect totals(tab)[1] == "Lands in 38 of 44 tries" and advice(tab) == "Ask for swept checks"
}

test "the small print under every advice says which step it means" {
  set_time_limit(120s)
  tab = open_still()
  var seen = Set<Text>()
  for line in [
    "6 8.8 20 355 155 30 60 80",
    "6 8.8 20 355 155 30 60 70",
    "6 8.8 20 355 155 30 60 250",
    "6 8.8 20 355 100 10 60 100",
    "6 8.8 20 355 155 5 60 100",
    "6 8.8 20 355 160 30 60 80",
  ] {
    type_all(tab, line)
    _ = seen.add(advice(tab))
    expect tab.texts(css("#own .advice small")) == [
      "The advice ignores the switches. Only this one long frame is tried, once in each jump. "
        + "Fixed steps here are 20 ms, and another step may get another answer.",
    ]
  }

  expect Advice.all.all(each_advice => seen.has(each_advice.label))
}

test "the totals, the chosen try and the advice follow the cap" {
  tab = open_still()
  for entry in ["500", "80", "72"] {
    tab.type(cap, entry)
    expect totals(tab)[1..] == ["Lands in 36 of 37 tries", sure_from(39)]
    expect choice(tab).starts_with("Try 37 of")
    expect advice(tab) == "Ask for fixed steps or swept checks"
  }

  tab.type(cap, "71")
  expect totals(tab)[1..] == ["Lands in 37 of 37 tries", sure_from(39)]
  expect choice(tab).starts_with("Try 1 of") and advice(tab) == "No cure is needed"

  type_all(tab, "6 8.8 20 355 155 30 60 250 100")
  expect totals(tab)[1] == "Lands in 0 of 37 tries" and advice(tab) == "Ask for fixed steps"
  expect tab.texts(css("#own .legend li")) == ["Misses the ledge", "Goes through the ledge"]
  flip(tab, "#own", :sweeping)
  expect totals(tab)[1] == "Lands in 3 of 37 tries"
  flip(tab, "#own", :sweeping)
  tab.type(cap, "50")
  expect totals(tab)[1] == "Lands in 37 of 37 tries" and advice(tab) == "No cure is needed"
}

test "the cap reaches the steady run and the other machines, but doesn't hurry the playback" {
  tab = open_still()
  type_all(tab, "6 8.8 20 355 155 30 15 80 33")
  expect totals(tab)[..2] == ["Misses the ledge", "Lands in 0 of 26 tries"]
  expect advice(tab) == "Ask for fixed steps"
  tab.type(cap, "25")
  expect totals(tab) == ["Lands on the ledge", "Lands in 24 of 24 tries", sure_from(10)]
  expect advice(tab) == "No cure is needed"
  expect choice(tab).starts_with("Try 1 of") and tab.texts(css("#own .time")) == ["1.61 s"]

  // She waits out the 80 ms, and then moves as far as 25 ms takes her.
  for (milliseconds, along) in [(75, 0), (80, 15)] {
    seek(tab, "#own", milliseconds)
    expect pip_in(tab, "#own").0 == along
  }
}

test "under a cap, a thin ledge needs only swept checks" {
  tab = open_still()
  type_all(tab, "6 8.8 20 355 155 5 60 100")
  expect advice(tab) == "Ask for fixed steps and swept checks"
  tab.type(cap, "33")
  expect totals(tab)[1] == "Lands in 36 of 37 tries" and advice(tab) == "Ask for swept checks"
  expect choice(tab) == "Try 37 of 37: Goes through the ledge" and tab.count(css("#own .skip")) == 1
}

test "she lands on a ledge that's as thick as it's high, unless a move ends below the floor" {
  tab = open_still()
  type_all(tab, "6 8.8 20 200 30 30 60 70 500")
  expect totals(tab)[1..] == ["Lands in 50 of 50 tries", sure_from(13)]
  expect choice(tab).starts_with("Try 1 of") and advice(tab) == "No cure is needed"
  choose_try(tab, 49)
  expect choice(tab) == "Try 49 of 50: Lands on the ledge"
  expect tab.count(css("#own .skip")) == 0 and pip_in(tab, "#own") == (494, 30)

  tab.type("Longest frame", "80")
  expect totals(tab)[1] == "Lands in 49 of 50 tries"
  expect choice(tab) == "Try 50 of 50: Falls through the floor"
}

test "she stops at the face of a ledge that reaches the floor, with swept checks or without" {
  tab = open_still()
  type_all(tab, "6 8.8 20 200 30 30 60 500 500")
  for _ in 0..2 {
    expect choice(tab) == "Try 1 of 50: Never leaves the floor"
    expect tab.count(css("#own .skip")) == 0 and pip_in(tab, "#own") == (200, 0)
    flip(tab, "#own", :sweeping)
  }
}

test "a gap of a centimeter under the ledge is still a gap" {
  tab = open_still()
  type_all(tab, "6 8.8 20 200 30 29 60 500 500")
  expect choice(tab) == "Try 1 of 50: Never leaves the floor" and pip_in(tab, "#own") == (300, 0)
  tab.type("Longest frame", "70")
  expect totals(tab)[1] == "Lands in 48 of 50 tries"
  expect choice(tab) == "Try 49 of 50: Goes through the ledge" and pip_in(tab, "#own") == (515, 0)
}

test "a long frame takes her through both the floor and a ledge that's sunk into it" {
  tab = open_still()
  type_all(tab, "6 8.8 20 200 30 60 60 250 500")
  expect totals(tab)[1..] == ["Lands in 37 of 50 tries", sure_from(10)]
  expect advice(tab) == "Ask for fixed steps or swept checks"
  expect choice(tab) == "Try 38 of 50: Falls through the floor"
  expect tab.count(css("#own .skip")) == 2 and pip_in(tab, "#own") == (520, -61)
  flip(tab, "#own", :sweeping)
  expect totals(tab)[1] == "Lands in 50 of 50 tries"
}

test "no cure helps a Pip who hits her head on the ledge" {
  tab = open_still()
  type_all(tab, "6 8.8 20 100 200 30 60 80 500")
  expect totals(tab)[..2] == ["Misses the ledge", "Lands in 0 of 45 tries"]
  expect tab.count(css("#own .cells .missed:nth-child(-n + 42)")) == 42
  expect tab.count(css("#own .cells .through_floor")) == 3
  expect choice(tab) == "Try 1 of 45: Misses the ledge"
  expect points_of(tab, "#own .trail").map(point => point.1).max() == 170
  expect tab.count(css("#own .skip")) == 0 and pip_in(tab, "#own") == (448, 0)
  expect advice(tab) == "No cure is enough, so retune the jump"
}

test "the slowest, floatiest jump at the fastest rate has 540 tries" {
  set_time_limit(120s)
  tab = open_still()
  type_all(tab, "1 15 8 3000 1000 100 144 500 500")
  expect totals(tab)[..2] == ["Misses the ledge", "Lands in 0 of 540 tries"]
  expect advice(tab) == "No cure is enough, so retune the jump"
}

test "with fixed steps, a try says how much time it drops" {
  tab = open_still()
  dropped = css("#own .dropped")
  tab.type("Longest frame", "250")
  expect tab.texts(dropped) == []
  for cure in [Cure.fixed_steps, :blending] {
    flip(tab, "#own", cure)
    expect tab.texts(dropped) == ["Drops 140.0 ms"]
    tab.click("Next try")
    expect tab.texts(dropped) == ["Drops 160.0 ms"]
    expect pip_in(tab, "#own").1 == 155
  }

  tab.type("Longest frame", "500")
  expect totals(tab)[1] == "Lands in 38 of 38 tries" and tab.texts(dropped) == ["Drops 400.0 ms"]
}

test "with fixed steps, a try that drops nothing says so" {
  tab = open_still()
  flip(tab, "#own", :fixed_steps)
  expect tab.texts(css("#own .dropped")) == ["Drops 0.0 ms"]
}

test "the time that the cap cuts off is said to be dropped, with fixed steps or without" {
  tab = open_still()
  dropped = css("#own .dropped")
  type_all(tab, "6 8.8 20 355 155 30 60 250 250")
  expect tab.texts(dropped) == []
  tab.type(cap, "50")
  expect tab.texts(dropped) == ["Drops 200.0 ms"]
  flip(tab, "#own", :fixed_steps)
  expect tab.texts(dropped) == ["Drops 200.0 ms"]

  // The cap cuts 100 ms, and the limit on steps drops 40 more.
  tab.type(cap, "150")
  expect tab.texts(dropped) == ["Drops 140.0 ms"]

  // Each of the 24 frames counts for 25 ms, and they last 1600 - 66.6 + 80 ms in all.
  flip(tab, "#own", :fixed_steps)
  type_all(tab, "6 8.8 20 355 155 30 15 80 25")
  expect tab.texts(dropped) == ["Drops 1013.4 ms"]
}
