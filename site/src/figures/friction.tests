import test_tabs { BrowserTab, css }
import ../helpers { attribute_of, open_still, pip_in, points_of }

with test_tabs

fn distances(tab: BrowserTab) -> List<Text> { tab.texts(css("#friction .verdict")) }

// Keeping k of the speed in each frame, a slide goes 15 · k / (1 − k) / fps meters. Rounding each
// speed down to a millimeter a second takes 2.5 mm off the desk's slide, and 1 cm off the laptop's.
test "friction that's applied once a frame lets a slow machine slide much further" {
  tab = open_still()
  expect tab.texts(css("#friction .results li")) == [
    "144 fps Gaming PC Slides 0.59 m 42% of the design",
    "60 fps Designer’s desk Slides 1.41 m As designed",
    "30 fps Handheld Slides 2.83 m 200% of the design",
    "15 fps Tired laptop Slides 5.65 m 400% of the design",
  ]
  expect pip_in(tab, "#friction g.machine-laptop") == (565, 0)
  expect attribute_of(tab, "#friction .machine-laptop .goal", "transform")
    .starts_with("translate(141.")
}

// Here k is 1 − 9 / fps.
test "scaling it by the frame's length is closer, and errs the other way" {
  tab = open_still()
  tab.click("Scaled by frame length")
  expect distances(tab) == ["Slides 1.56 m", "Slides 1.41 m", "Slides 1.17 m", "Slides 0.67 m"]
  tab.type("Speed lost in a 60 fps frame", "30")
  expect distances(tab) == ["Slides 0.73 m", "Slides 0.58 m", "Slides 0.33 m", "Slides 0.00 m"]
}

// The chart has 200 units to a second, and 15 to a meter a second.
test "the chart has each machine's speed, frame by frame" {
  tab = open_still()
  laptop = points_of(tab, "#friction .speed.machine-laptop")
  expect laptop[..3] == [(0, 225), (13, 191), (27, 163)] and laptop.last() == (200, 20)
  expect points_of(tab, "#friction .speed.machine-desk")[1] == (3, 191)
}

test "the words say what raising the factor to a power fixes, and what it doesn't" {
  tab = open_still()
  section = css("section:has(+ #friction)")
  expect tab.has_text(section, "raises the factor to a power of the frame’s length")
  expect tab.has_text(section, "That fixes the speed")
  expect tab.has_text(section, "The distance still differs")
}
