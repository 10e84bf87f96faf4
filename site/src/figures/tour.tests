import test_tabs { BrowserTab, css, wait }
import ../helpers { cures_on, flip, is_inside, number_of, open_still, points_of, seek, switch }

with test_tabs

// Scrolls until the top of a stop's words is this far down the window.
fn scroll_to(tab: BrowserTab, stop: Str, y: F64 = 300.0) {
  tab.scroll_by(css("html"), 0.0, tab.bounding_box(css(".stop-{stop}")).y - y)
  wait(100ms)
}

fn outcomes(tab: BrowserTab) -> List<Text> { tab.texts(css("#checkup .outcome")) }
fn findings(tab: BrowserTab) -> List<Text> { tab.texts(css("#checkup .finding")) }

const by_steps = "Cured by fixed steps"

// With 20 ms steps she peaks at 0.44 · (8.8 − 4.6) m, and slides 15 · 0.02 · 0.85 / 0.15 m.
test "scrolling brings in each cure, and the panels say what it did" {
  tab = open_still()
  scroll_to(tab, "start")
  expect outcomes(tab) == ["Broken", "Broken", "Broken", "Fine"]
  expect findings(tab) == [
    "Their peaks are 25 cm apart.",
    "They stop 5.07 m apart.",
    "2 of 4 go through.",
    "Every frame moves her.",
  ]

  scroll_to(tab, "fixed_steps")
  expect outcomes(tab) == [by_steps, by_steps, "Broken", "New problem"]
  expect findings(tab) == [
    "All four peak at 1.85 m.",
    "All four slide 1.70 m.",
    "4 of 4 go through.",
    "11 of 70 frames stand still.",
  ]
  expect tab.count(css(".problem-wall .skip")) == 4 and tab.count(css(".move.still")) == 11
  expect points_of(tab, ".problem-jump .machine-laptop .trail")
    == points_of(tab, ".problem-jump .machine-gaming .trail")

  scroll_to(tab, "sweeping")
  expect outcomes(tab) == [by_steps, by_steps, "Cured by swept checks", "New problem"]
  expect tab.count(css("#checkup .skip")) == 0

  scroll_to(tab, "blending")
  expect outcomes(tab) == [by_steps, by_steps, "Cured by swept checks", "Cured by blending"]
  expect tab.count(css(".move.still")) == 0

  scroll_to(tab, "start")
  expect outcomes(tab) == ["Broken", "Broken", "Broken", "Fine"]
}

// A bar has 11 units to a centimeter. At 6 m/s a frame is 10 cm, and a step is 12.
test "the bars are a step high without blending, and a frame high with it" {
  tab = open_still()
  scroll_to(tab, "leftovers")
  expect number_of(tab, ".move:nth-of-type(3)", "height").round() == 132.0
  flip(tab, "#checkup", :blending)
  expect number_of(tab, ".move:nth-of-type(3)", "height").round() == 110.0

  // The bars begin with the third frame, which ends at 50 ms.
  seek(tab, "#checkup", 50)
  expect tab.count(css(".move.current")) == 1
  expect number_of(tab, ".move.current", "x") == 22.0
}

test "the reader's switches last until the next stop, and blending goes off with fixed steps" {
  tab = open_still()
  scroll_to(tab, "blending")
  flip(tab, "#checkup", :fixed_steps)
  expect outcomes(tab) == ["Broken", "Broken", "Cured by swept checks", "Fine"]
  expect tab.is_disabled(switch("#checkup", :blending))
    and not tab.is_checked(switch("#checkup", :blending))
  scroll_to(tab, "blending", y: 250.0)
  expect not tab.is_checked(switch("#checkup", :fixed_steps))
  scroll_to(tab, "sweeping")
  expect tab.is_checked(switch("#checkup", :fixed_steps))
}

test "on a phone the figure stays at the top, and leaves room for the words" {
  tab = open_still()
  tab.resize(390, 800)
  scroll_to(tab, "sweeping", y: 560.0)
  figure = tab.bounding_box(css("#checkup"))
  expect figure.y == 0.0 and figure.height < 480.0
  expect outcomes(tab)[2] == "Cured by swept checks"
}

// A test can measure only a text's box, which for type of 10 pixels is up to 12 high.
test "on a phone the drawings' words are at least 10 pixels, whole, and clear of each other" {
  tab = open_still()
  tab.resize(390, 800)
  for stop in Stop.all {
    scroll_to(tab, stop.name, y: 480.0)
    for (problem, count) in [("jump", 1), ("friction", 4), ("wall", 4), ("judder", 1)] {
      drawing = tab.bounding_box(css(".problem-{problem} .drawing"))
      texts = tab.bounding_boxes(css(".problem-{problem} text"))
      expect texts.size == count and is_inside(drawing, tab.bounding_box(css(".problem-{problem}")))
      for i, text in texts {
        expect text.height.round() >= 12.0 and is_inside(text, drawing)
        expect not texts[..i].any(other => other.overlaps(text))
      }
    }

    // The stop's own words fit between the figure and the bottom of the window.
    figure = tab.bounding_box(css("#checkup"))
    for passage in tab.bounding_boxes(css(".stop-{stop.name}.current > :is(h2, h3, p)")) {
      expect figure.y + figure.height <= passage.y and passage.y + passage.height <= 800.0
    }
  }
}

test "all four panels show in a small window, and on a phone that's on its side" {
  (width, height) = each((720, 700), (667, 375))
  tab = open_still()
  tab.resize(width, height)
  scroll_to(tab, "blending", y: 100.0)
  column = tab.bounding_box(css(".pinned"))
  for panel in tab.bounding_boxes(css("#checkup .panel")) {
    expect column.x <= panel.x and panel.x + panel.width <= column.x + column.width
  }
}

// On a narrow screen a line is 1.55 times 1.05 rem.
const four_lines = 4.0 * 1.55 * 1.05 * 16.0

// Scrolls each heading and paragraph to the window's last four lines, where no figure may cover it.
fn expect_readable(tab: BrowserTab, height: Int) {
  words = css(".stop > :is(h2, h3, p)")
  expect tab.count(words) == 15
  for i in 0..15 {
    top = F64(height) - four_lines
    tab.scroll_by(css("html"), 0.0, tab.bounding_boxes(words)[i].y - top)
    block = tab.bounding_boxes(words)[i]
    expect (block.y - top).abs() <= 1.0
    expect not tab.bounding_boxes(css("figure")).any(figure => figure.overlaps(block))
  }
}

test "in a small window every passage can be read, and the wall is seen to be cured" {
  set_time_limit(120s)
  (width, height) = each((260, 443), (320, 454), (500, 520))
  tab = open_still()
  tab.resize(width, height)
  wait(100ms)
  expect_readable(tab, height)
  expect not tab.overflows_horizontally(css("html, .panel"))

  scroll_to(tab, "sweeping", y: 0.0)
  cured = css(".problem-wall .outcome", text: "Cured by swept checks")
  first = tab.bounding_boxes(cured)[0]
  expect 0.0 <= first.y < tab.bounding_box(css(".stop-blending")).y
  expect first.x + first.width <= F64(width)
}

test "the figure is pinned just while there's room, and otherwise each copy has its own switches" {
  tab = open_still()
  tab.resize(320, 454)
  wait(100ms)
  expect tab.count(css(".pinned")) == 0 and tab.count(css(".tour figure")) == 5
  flip(tab, "#checkup-sweeping", :sweeping)
  expect tab.texts(css(".problem-wall .outcome"))
    == ["Broken", "Broken", "Broken", "Broken", "Cured by swept checks"]

  tab.resize(390, 664)
  wait(100ms)
  expect tab.count(css(".pinned")) == 1 and tab.count(css(".tour figure")) == 1
  scroll_to(tab, "sweeping", y: 450.0)
  expect outcomes(tab)[2] == "Cured by swept checks"
}

test "each copy opens with its passage's cures, and a switch changes only its own copy" {
  tab = open_still()
  tab.resize(320, 454)
  wait(100ms)
  expect tab.texts(css(".problem-judder .outcome"))
    == ["Fine", "New problem", "New problem", "New problem", "Cured by blending"]
  before = tab.texts(css(".tour .outcome"))
  flip(tab, "#checkup-blending", :fixed_steps)
  expect tab.texts(css(".tour .outcome"))
    == before[..16] + ["Broken", "Broken", "Cured by swept checks", "Fine"]
}

// Scrolls until the border above a stop is this far below the middle of the window.
fn scroll_to_border(tab: BrowserTab, stop: Str, height: Int, below: Int) {
  border = tab.bounding_box(css(".stop-{stop} .trigger")).y.floor()
  tab.scroll_by(css("html"), 0.0, border - F64(height / 2 + below))
  wait(100ms)
}

// If the window's height is odd then its middle is a pixel thick, and two stops can be on it.
test "a reader who turns back right at the next stop has the cures of the one they're reading" {
  tab = open_still()
  tab.resize(1280, 801)
  scroll_to(tab, "leftovers")
  scroll_to_border(tab, "sweeping", 801, 0)
  scroll_to(tab, "leftovers")
  expect outcomes(tab)[2] == "Broken" and not tab.is_checked(switch("#checkup", :sweeping))
}

test "wherever the reader pauses at a border, the stop that they go back to has its own cures" {
  set_time_limit(120s)
  height = each(764, 763)
  tab = open_still()
  tab.resize(1280, height)
  for i in 1..Stop.all.size {
    for stop in Stop.all[i - 1..i + 1] {
      scroll_to(tab, stop.name, y: 200.0)
      for below in -1..=1 {
        scroll_to_border(tab, Stop.all[i].name, height, below)
        scroll_to(tab, stop.name, y: 200.0)
        expect tab.count(css(".stop-{stop.name}.current")) == 1
        expect cures_on(tab, "#checkup") == cures_at(stop)
      }
    }
  }
}
