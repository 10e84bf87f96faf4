import test_tabs { BrowserTab, css, open_tab, wait }
import ./helpers { flip, open_still, time_slider }
import ./rules/cures { Cure }

with test_tabs

test "the figures are numbered in order, and the last comes after the field guide" {
  tab = open_still()
  expect tab.texts(css("figcaption .number")) == ["1", "2", "3", "4", "5", "6", "7", "8", "9"]
  expect tab.bounding_box(css(".guide")).y < tab.bounding_box(css("#own")).y
  expect tab.texts(css(".guide tbody td:nth-child(3)"))[..4]
    == ["Fixed steps", "Fixed steps", "Swept checks", "Blending"]
}

test "the page fits a phone, a tablet and a desktop" {
  tab = open_still()
  for (width, height) in [
    (340, 700), (390, 800), (800, 390), (820, 1180), (1100, 800), (1280, 800),
  ] {
    tab.resize(width, height)
    expect not tab.overflows_horizontally(css("html"))
    expect not tab.overflows_horizontally(css(".results, .readouts, .sum, .switches, .heading"))
  }
}

// A figure hides what doesn't fit, so the page's own width can't show this. With every cure on,
// figure 5's words are at their longest.
test "no figure cuts anything off, in a window of any shape" {
  set_time_limit(120s)
  tab = open_still()
  for cure in Cure.all { flip(tab, "#checkup", cure) }

  tab.scroll_by(css("html"), 0.0, tab.bounding_box(css("main")).y)
  var cut_off = List<(Int, Int)>()
  for height in [375, 640, 1100] {
    for width in 345..=1145 by 40 {
      tab.resize(width, height)

      // Beside the words, figure 5 has to stay in its column too.
      boxes = if width > height { "html, figure, .panel, .pinned" } else { "html, figure, .panel" }
      if tab.overflows_horizontally(css(boxes)) { cut_off.push((width, height)) }
    }
  }

  expect cut_off == []
  expect tab.count(css("#checkup .panel.tone-good")) == 4
}

test "a figure plays only while it's on the screen" {
  tab = open_tab("/")
  wait(1s)
  expect tab.texts(css("#wall .time")) == ["0.00 s"]
  tab.hover(css("#wall svg.drawing"))
  wait(1s)
  expect tab.texts(css("#wall .time")) != ["0.00 s"]
}

test "with reduced motion, nothing plays until it's asked to" {
  tab = open_still()
  wait(2s)
  expect tab.texts(css("#rates .time")) == ["1.20 s"]
  tab.click(css("#rates [aria-label=Play]"))
  wait(1s)
  expect tab.texts(css("#rates .time"))[0].starts_with("0.2")
}

// Play starts over only from the very end, so that shows whether the slider got there.
fn reaches_its_end(tab: BrowserTab, figure: Str) -> Bool {
  slider = time_slider("#{figure}")
  tab.press_in(slider, "home")
  tab.press("end")
  tab.click(css("#{figure} [aria-label=Play]"))
  is_at_start = tab.value(slider) == "0"
  tab.click(css("#{figure} [aria-label=Pause]"))
  is_at_start
}

test "every Time slider reaches its figure's last moment, whatever the cures make that" {
  tab = open_still()
  for figure in ["rates", "stutter", "wall", "friction", "checkup", "books", "playground"] {
    expect reaches_its_end(tab, figure)
  }

  for cure in [Cure.sweeping, Cure.fixed_steps, Cure.blending, Cure.sweeping] {
    flip(tab, "#playground", cure)
    expect reaches_its_end(tab, "playground")
  }
}

test "random use breaks nothing" {
  set_time_limit(120s)
  tab = open_still()
  tab.set_frame_rate(10)
  tab.run_random_steps(60)
}
