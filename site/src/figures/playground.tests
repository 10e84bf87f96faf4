import test_tabs { BrowserTab, becomes_true, css, wait }
import ../helpers {
  attribute_of, cures_on, flip, is_inside, number_of, open_still, pip_in, points_of, seek,
  time_slider,
}
import ../rules/geometry { Point }
import ../rules/machines { Machine }
import ../rules/units { centimeter, millisecond }

with test_tabs

const flag = "Reaches the flag"
const nothing_skipped = List.filled(4, Text("Went through nothing"))

fn verdicts(tab: BrowserTab) -> List<Text> { tab.texts(css("#playground .verdict")) }
fn details(tab: BrowserTab) -> List<Text> { tab.texts(css("#playground .detail")) }
fn hint(tab: BrowserTab) -> Text { tab.texts(css("#playground .hint"))[0] }
fn gaming_pip(tab: BrowserTab) -> (Int, Int) { pip_in(tab, ".camera .runner.machine-gaming") }

fn laptop_trail(tab: BrowserTab) -> List<(Int, Int)> {
  points_of(tab, ".camera .machine-laptop .trail")
}

fn places_across(tab: BrowserTab) -> List<Int> {
  Machine.all.map(machine => pip_in(tab, ".camera .runner.machine-{machine.name}").0)
}

// Fewer frames make the test quicker. The machines that the page simulates don't depend on them.
fn open_level() -> BrowserTab {
  tab = open_still()
  tab.set_frame_rate(20)
  tab
}

// Plays the level to its end, with a jump at each of these milliseconds.
fn play(tab: BrowserTab, jumps: [Int]) {
  tab.click("Play it yourself")
  var now = 0
  for ms in jumps {
    wait(Duration.from_ms(ms - now))
    tab.press("space")
    now = ms
  }

  expect becomes_true(11s, () => hint(tab).starts_with("This is a replay of your run"))
}

test "the designer's run fails on the slow machines until fixed steps are on" {
  tab = open_level()
  expect verdicts(tab).map(verdict => verdict.first_bytes(11))
    == ["Reaches the", "Reaches the", "Falls at 27", "Falls at 27"]
  expect details(tab)[2..] == ["Went through nothing", "Went through 1 solid"]
  expect tab.count(css(".camera .skip")) == 1
  flip(tab, "#playground", :fixed_steps)
  expect verdicts(tab) == [flag, flag, flag, flag]
}

test "swept checks alone keep the laptop out of the ledge, and it still falls" {
  tab = open_level()
  flip(tab, "#playground", :sweeping)
  expect verdicts(tab)[..2] == [flag, flag] and verdicts(tab)[3] == "Falls at 27.33 m"
  expect details(tab) == nothing_skipped and tab.count(css(".camera .skip")) == 0
}

// The last jump comes early, and one step cuts the corner under the ledge. The presses have to be
// exact to a step, so the page needs a frame for each.
test "with fixed steps on, swept checks still keep every machine from cutting a corner" {
  tab = open_level()
  tab.set_frame_rate(50)
  flip(tab, "#playground", :fixed_steps)
  play(tab, [1980, 2860, 4520])
  expect verdicts(tab) == List.filled(4, Text("Falls at 27.55 m"))
  expect details(tab) == List.filled(4, Text("Went through 1 solid"))
  flip(tab, "#playground", :sweeping)
  expect verdicts(tab) == List.filled(4, Text("Falls at 27.40 m"))
  expect details(tab) == nothing_skipped and tab.count(css(".camera .skip")) == 0
}

// A step of 20 ms takes her 10 cm. At 1,060 ms the machines are showing the frames that ended at
// 1,055.5, 1,050, 1,033.3 and 1,000 ms, and blending draws her where she was 20 ms before those.
test "blending moves each machine's Pip back between her last two steps, and changes no result" {
  tab = open_level()
  flip(tab, "#playground", :fixed_steps)
  seek(tab, "#playground", 1060)
  expect places_across(tab) == [520, 520, 510, 500]
  (results, trail) = (verdicts(tab) + details(tab), laptop_trail(tab))

  flip(tab, "#playground", :blending)
  seek(tab, "#playground", 1060)
  expect places_across(tab) == [518, 515, 507, 490]
  expect verdicts(tab) + details(tab) == results and laptop_trail(tab) == trail
}

// The slow machines first show her at the flag at 7,866.6 ms, between two of the slider's notches.
test "at the end of the Time slider, every machine that reaches the flag is drawn there" {
  tab = open_level()
  flip(tab, "#playground", :fixed_steps)
  seek(tab, "#playground", 0)
  tab.press_in(time_slider("#playground"), "end")
  expect verdicts(tab) == [flag, flag, flag, flag]
  expect places_across(tab).all(x => x >= 3900)
}

test "Space, the button and the level each make a jump, and three good ones reach the flag" {
  tab = open_level()
  flip(tab, "#playground", :fixed_steps)
  tab.click("Play it yourself")
  expect verdicts(tab) == List.filled(4, Text("Running…")) and tab.count(css(".camera .trail")) == 0
  wait(1900ms)
  tab.press("space")
  wait(1350ms)
  tab.click(css(".camera"))
  expect tab.is_focused("Jump")
  wait(1500ms)
  tab.click("Jump")
  wait(3600ms)
  expect hint(tab).starts_with("This is a replay of your run")
  expect verdicts(tab) == [flag, flag, flag, flag] and tab.count(css(".camera .trail")) == 4
}

// The laptop is in the air at the flag, and its next long frames would take it through the floor.
test "a machine that leaps for the flag has no ring for what would have come after it" {
  tab = open_level()
  play(tab, [2000, 2900, 4800, 7300])
  expect verdicts(tab)[3] == flag and details(tab)[3] == "Went through nothing"
  expect tab.count(css(".camera .machine-laptop .skip")) == 0
}

// Between them, these plays fall, skip solids, run out of time, and pass the flag in the air.
test "under any cures, each trail ends where its run does, with the rings that its card counts" {
  set_time_limit(120s)
  jumps: List<Int> = each([1150], [1850], [1850, 3200, 4600], [1850, 3200, 4750, 7750])
  tab = open_level()
  play(tab, jumps)
  for cure in [Cure.fixed_steps, Cure.sweeping, Cure.fixed_steps, Cure.sweeping] {
    flip(tab, "#playground", cure)
    chosen = cures_on(tab, "#playground")
    scene = course.scene(jumps.map(ms => ms * millisecond))
    for trial in cures.trials_with(chosen, scene, course.time_limit) {
      ending = course.ending(trial.run)
      drawn = ".camera .machine-{trial.machine.name}"
      (x, y) = points_of(tab, "{drawn} .trail").last() else panic("a trail has points")
      expect (x * centimeter - ending.at.x).abs() < centimeter
      expect (y * centimeter - ending.at.y).abs() < centimeter
      expect tab.count(css("{drawn} .skip")) == ending.skips
    }
  }
}

test "a run with no jumps falls in the gap, and a late press leaves its replay alone" {
  tab = open_level()
  tab.click("Play it yourself")
  wait(2600ms)
  fallen = verdicts(tab)

  // She's a meter down about 0.32 s after her first frame beyond the edge, which is at 10 m.
  expect fallen == ["11.63", "11.67", "11.67", "12.00"].map(meters => "Falls at {meters} m")
  wait(2s)
  tab.press("space")
  tab.click(css(".camera"))
  expect verdicts(tab) == fallen and hint(tab).starts_with("This is a replay of your run")
}

test "starting over forgets the presses so far, and holding Space doesn't jump again" {
  tab = open_level()
  tab.click("Play it yourself")
  tab.key_down("space")
  wait(400ms)
  expect gaming_pip(tab).1 > 150
  wait(700ms)
  tab.key_repeat("space")
  tab.key_up("space")
  wait(300ms)
  expect gaming_pip(tab).1 == 0

  tab.click("Start over")
  wait(400ms)
  expect gaming_pip(tab).0 < 250 and gaming_pip(tab).1 == 0
}

test "a run waits while the tab is hidden" {
  tab = open_level()
  tab.click("Play it yourself")
  wait(500ms)
  tab.hide()
  wait(1m)
  tab.show()
  wait(100ms)
  expect gaming_pip(tab).0 < 400 and verdicts(tab)[0] == "Running…"
}

test "the camera stays with a machine that's still running, after the others have fallen" {
  tab = open_level()
  seek(tab, "#playground", 6200)
  (left, _) = attribute_of(tab, ".camera", "viewBox").cut(' ')
  expect left.to_float().map(x => x.round() + 230.0) == F64(gaming_pip(tab).0)
  expect pip_in(tab, ".camera .runner.machine-laptop").1 < -100
}

fn expect_plain_flag(tab: BrowserTab) {
  for picture in [".camera", ".overview"] {
    cloth = tab.bounding_box(css("{picture} .cloth"))
    expect is_inside(cloth, tab.bounding_box(css(picture)))
    expect cloth.width >= 10.0 and cloth.height >= 10.0
    expect not tab.bounding_boxes(css("{picture} .pip")).any(pip => pip.overlaps(cloth))
  }
}

test "the flag is at the finish, and its cloth is clear of two Pips there, or all four" {
  (width, height) = each((1280, 860), (390, 800))
  tab = open_level()
  tab.resize(width, height)
  expect verdicts(tab) == [flag, flag, "Falls at 27.50 m", "Falls at 27.99 m"]
  expect attribute_of(tab, ".camera g:has(> .pole)", "transform") == "translate(3900)"
  expect_plain_flag(tab)
  flip(tab, "#playground", :fixed_steps)
  tab.press_in(time_slider("#playground"), "end")
  expect places_across(tab).all(x => x >= 3900)
  expect_plain_flag(tab)
}

test "the flag's cloth is clear of Pips who pass it at the top of a jump" {
  tab = open_level()
  play(tab, [1850, 3200, 4750, 7350])
  seek(tab, "#playground", 7800)
  expect gaming_pip(tab).0 > 3880 and gaming_pip(tab).1 > 195
  expect_plain_flag(tab)
}

// The camera's left edge and its width, in centimeters.
fn camera_span(tab: BrowserTab) -> (F64, F64) {
  numbers =
    attribute_of(tab, ".camera", "viewBox").words().list().filter_map(word => word.to_float())
  (numbers[0], numbers[2])
}

fn expect_close_view(tab: BrowserTab) {
  pips = tab.bounding_boxes(css(".camera .pip"))
  expect pips.size == 4 and pips.all(pip => pip.height >= 24.0)
  expect is_inside(pips[Int(Machine.gaming)], tab.bounding_box(css(".camera")))
  (left, width) = camera_span(tab)
  expect left + width >= F64(gaming_pip(tab).0) + 500.0
}

// A jump is at its top 450 ms after the press.
test "on a phone the Pips are 24 pixels tall, and the one that's followed has 5 m in view" {
  tab = open_level()
  tab.resize(390, 800)
  expect_close_view(tab)
  for ms in 0..=7800 by 650 {
    seek(tab, "#playground", ms)
    expect_close_view(tab)
  }

  for press in course.designers_presses {
    seek(tab, "#playground", press / millisecond + 450)
    expect gaming_pip(tab).1 > 195
    expect_close_view(tab)
  }
}

test "the camera draws back in a wider window, but never so far that the Pips are too small" {
  tab = open_level()
  for (width, shown) in [(360, 800.0), (579, 800.0), (580, 1300.0), (1280, 1300.0)] {
    tab.resize(width, 800)
    expect camera_span(tab).1 == shown and number_of(tab, ".lens", "width") == shown
    expect tab.bounding_boxes(css(".camera .pip")).all(pip => pip.height >= 24.0)
  }
}

test "a card counts every solid that was skipped, and waits for its machine to show the end" {
  ending = Ending { outcome: :out_of_time, at: Point { x: 0, y: 0 }, skips: 2, time: 500 }
  expect describe(ending, 499).verdict == "Running…"
  expect describe(ending, 500)
    == Result { verdict: "Runs out of time", tone: :warn, detail: "Went through 2 solids" }
}
