// Figure 9's picture of the chosen try, and its playback.
import test_tabs { BrowserTab, css, wait }
import ../helpers { flip, is_inside, number_of, open_still, pip_in, points_of, seek, time_slider }
import ../own_jump_helpers { choice, choose_try, row, totals, type_all }
import ../rules/cures { Cure }

with test_tabs

// Try 37's long frame starts at 0.6 s, and takes her 48 cm on and 38.4 cm down.
test "the picture has the chosen try beside the true curve, with its ring and its long frame" {
  tab = open_still()
  expect points_of(tab, "#own .curve")[100] == (120, 136)
  expect points_of(tab, "#own polyline.long") == [(360, 158), (360, 158), (408, 120)]
  expect tab.count(css("#own .skip")) == 1 and -155.0 < number_of(tab, "#own .skip", "cy") < -125.0
  expect pip_in(tab, "#own").1 == 0

  tab.press_in(row, "home")
  expect points_of(tab, "#own polyline.long") == [(0, 0), (0, 0), (48, 58)]
  expect tab.count(css("#own .skip")) == 0 and pip_in(tab, "#own").1 == 155
  seek(tab, "#own", 75)
  expect pip_in(tab, "#own") == (0, 0)
  tab.click(css("#own [aria-label=Play]"))
  wait(60ms)
  expect pip_in(tab, "#own") == (48, 58)
}

test "the picture follows swept checks" {
  tab = open_still()
  tab.type("Longest frame", "100")
  tab.press_in(row, "end")
  expect choice(tab).starts_with("Try 37 of")
  expect tab.count(css("#own .skip")) == 1 and pip_in(tab, "#own") == (512, 0)
  flip(tab, "#own", :sweeping)
  tab.press_in(row, "end")
  expect choice(tab).starts_with("Try 37 of")
  expect tab.count(css("#own .skip")) == 0 and pip_in(tab, "#own") == (363, 155)
}

// Try 1's long frame runs four steps of 12 cm, and blending draws her a step behind.
test "the picture follows fixed steps and blending" {
  tab = open_still()
  for (cure, at) in [(Cure.fixed_steps, (48, 62)), (:blending, (36, 48))] {
    flip(tab, "#own", cure)
    seek(tab, "#own", 90)
    expect choice(tab).starts_with("Try 1 of") and tab.texts(css("#own .time")) == ["0.09 s"]
    expect pip_in(tab, "#own") == at
  }
}

test "a paused picture that's at its end stays there, however long the next try is" {
  tab = open_still()
  tab.press_in(row, "home")
  type_all(tab, "5 6.3 9.8 450 150 20 30 120")
  expect pip_in(tab, "#own") == points_of(tab, "#own .trail").last()
  seek(tab, "#own", 100)
  tab.press_in(row, "home")
  expect tab.texts(css("#own .time")) == ["0.10 s"]
}

// Pip is looked at where she starts and where she ends.
fn expect_whole_jump(tab: BrowserTab) {
  picture = tab.bounding_box(css("#own svg.drawing"))
  expect tab.bounding_boxes(css("#own :is(.trail, .curve, .skip)"))
    .all(box => is_inside(box, picture))
  time = time_slider("#own")
  for key in ["home", "end"] {
    tab.press_in(time, key)
    pip = tab.bounding_box(css("#own .pip"))
    expect is_inside(pip, picture) and 24.0 <= pip.height <= 60.0
  }

  expect not tab.overflows_horizontally(css("html, #own"))
}

test "a jump of 486 tries fits a desktop and a phone, and any of its tries can be chosen" {
  set_time_limit(120s)
  tab = open_still()
  type_all(tab, "8 15 8 2000 500 10 144 500")
  for (window_width, window_height) in [(1280, 860), (390, 800)] {
    tab.resize(window_width, window_height)
    tab.press_in(row, "end")
    expect choice(tab) == "Try 486 of 486: Falls through the floor"
    expect_whole_jump(tab)

    // A pointer gets within a pixel, and the buttons do the rest.
    choose_try(tab, 270)
    near = number_of(tab, "#own .cells", "aria-valuenow")
    tab.click("Next try")
    expect (near - 270.0).abs() <= 2.0
      and number_of(tab, "#own .cells", "aria-valuenow") == near + 1.0

    // She's at the top of the jump here.
    seek(tab, "#own", 1870)
    expect is_inside(tab.bounding_box(css("#own .pip")), tab.bounding_box(css("#own svg.drawing")))
  }

  flip(tab, "#own", :sweeping)
  expect totals(tab)[1] == "Lands in 486 of 486 tries"
}

test "the smallest, the steepest, the flattest and the slowest jumps fit too" {
  set_time_limit(120s)
  tab = open_still()
  tab.resize(390, 800)
  for line in [
    "1 2 60 50 10 100 10 100",
    "1 15 8 3000 1000 1 10 500",
    "15 2 8 50 1000 100 144 6",
    "1 15 60 50 10 1 60 500",
    "15 15 8 3000 1000 1 10 500 20",
  ] {
    type_all(tab, line)
    tab.press_in(row, "end")
    expect_whole_jump(tab)
  }
}
