import ./frames { Rate }
import ./geometry { Solid }
import ./units { centimeter, meter, meter_per_second, millisecond, second }

const floor = Solid { left: -meter, right: 100 * meter, bottom: -20 * centimeter, top: 0 }
const wall = Solid { left: 2 * meter, right: 205 * centimeter, bottom: -meter, top: meter }
const stroll = Scene { solids: [floor], start: Point { x: 0, y: 0 }, speed: 4 * meter_per_second }
const stepping = Stepping { step: 20 * millisecond, most_steps: 5 }

type Moment = Int where 1 <= it < 10_000
type UsualRate = Rate where it <= 240

fn uneven(rate: Rate, drags: [(Moment, Moment)]) -> Frames {
  var frames = Frames.steady(rate, second)
  for (from, to) in drags { frames = frames.dragged(from, to) }

  frames
}

fn drawn_centimeters(run: Run) -> List<Int> { run.pictures.map(p => p.at.x / centimeter) }

test "per frame, a jump falls short of the parabola by the squares of its frames' lengths" (
  rate: UsualRate,
  drags: List<(Moment, Moment)>,
) {
  frames = uneven(rate, drags)
  run = run_per_frame(Scene { ..stroll, presses: [0] }, frames, :end_point)
  var squares = 0
  for frame, length in frames.lengths() {
    squares += length * length
    time = frames.boundaries[frame + 1]
    height = 9000 * time - time * time - squares
    if height <= 0 { return }
    expect run.states[frame + 1].at == Point { x: 4000 * time, y: height }
  }
}

test "fixed steps match a game that has no frames at all" (
  rate: UsualRate,
  drags: List<(Moment, Moment)>,
  presses: List<Moment>,
  check: Check,
) {
  scene = Scene { ..stroll, solids: [floor, wall], presses }
  var expected = scene.first_state()
  for state in run_fixed(scene, uneven(rate, drags), check, stepping).run.states {
    expect state == expected
    expected = scene.update(expected, 20 * millisecond, check)
  }
}

test "without blending, a frame that runs no step draws the same place again" {
  run = run_fixed(stroll, Frames.steady(100, 60 * millisecond), :swept, stepping).run
  expect drawn_centimeters(run) == [0, 0, 8, 8, 16, 16, 24]
}

test "blending moves evenly, one step behind" {
  frames = Frames.steady(100, 60 * millisecond)
  run = run_fixed(stroll, frames, :swept, stepping, is_blended: true).run
  expect drawn_centimeters(run) == [0, 0, 0, 4, 8, 12, 16]
}

test "dropped time is never simulated" {
  fixed = run_fixed(stroll, Frames.steady(4, 500 * millisecond), :swept, stepping)
  expect drawn_centimeters(fixed.run) == [0, 40, 80]
  expect fixed.ledgers.map(ledger => ledger.dropped / millisecond) == [0, 140, 300]
}

test "a picture stays up until the next boundary" {
  run = run_per_frame(stroll, Frames.steady(10, 300 * millisecond), :swept)
  expect [0, 999, 1000, 2999, 3000, 9000].map(t => run.picture_at(t).updates) == [0, 0, 1, 2, 3, 3]
}

test "a long frame's first steps are simulated, and the rest are dropped" {
  frames = Frames.steady(100, 190 * millisecond).dragged(10 * millisecond, 150 * millisecond)
  fixed = run_fixed(stroll, frames, :swept, stepping)
  expect fixed.fates()
    == List.filled(5, Fate.simulated) + [:dropped, :dropped, :simulated, :simulated]
  expect fixed.ledger_at(149 * millisecond).elapsed == 0
  expect fixed.ledger_at(150 * millisecond).carried == 10 * millisecond
}
