import test_tabs { css, open_tab, wait }
import ./helpers { open_still }

with test_tabs

test "the figures are numbered in order, and the field guide comes last" {
  tab = open_still()
  expect tab.texts(css("figcaption .number")) == ["1", "2", "3", "4", "5", "6", "7", "8"]
  expect tab.texts(css(".guide tbody td:nth-child(3)"))[..4]
    == ["Fixed steps", "Fixed steps", "Swept checks", "Blending"]
}

test "the page fits a phone, a tablet and a desktop" {
  tab = open_still()
  for (width, height) in [
    (340, 700), (390, 800), (800, 390), (820, 1180), (1100, 800), (1280, 800),
  ] {
    tab.resize(width, height)
    expect not tab.overflows_horizontally(css("html"))
    expect not tab.overflows_horizontally(css(".results, .readouts, .sum, .switches, .heading"))
  }
}

test "a figure plays only while it's on the screen" {
  tab = open_tab("/")
  wait(1s)
  expect tab.texts(css("#wall .time")) == ["0.00 s"]
  tab.hover(css("#wall svg.drawing"))
  wait(1s)
  expect tab.texts(css("#wall .time")) != ["0.00 s"]
}

test "with reduced motion, nothing plays until it's asked to" {
  tab = open_still()
  wait(2s)
  expect tab.texts(css("#rates .time")) == ["1.20 s"]
  tab.click(css("#rates [aria-label=Play]"))
  wait(1s)
  expect tab.texts(css("#rates .time"))[0].starts_with("0.2")
}

test "random use breaks nothing" {
  set_time_limit(120s)
  tab = open_still()
  tab.set_frame_rate(10)
  tab.run_random_steps(60)
}
