import ./cures { Cure }
import ./jump as jumps { Outcome }
import ./machines

test "the four machines land, land, miss and fall through the floor" {
  outcomes =
    machines.plain_trials(jump.scene(), jump_duration).map(trial => jump.outcome(trial.run))
  expect outcomes == [:landed, :landed, :missed, :through_floor]
}

// After n frames of d seconds, her height is n·d·(8.8 − 10·(n + 1)·d) meters.
test "the peak is 1.936 m on the parabola, 1.72 m at 20 fps and 1.52 m at 10" {
  expect jump.true_peak() == 1936 * meter / 1000
  expect machines.plain_run(jump.scene(), jump_duration, 20).peak() == 172 * centimeter
  expect machines.plain_run(jump.scene(), jump_duration, 10).peak() == 152 * centimeter
}

test "the true curve ends on top of the ledge" {
  end = jump.true_curve().last() else panic("the curve has points")
  expect end.x > jump.ledge.left and jump.ledge.top <= end.y < jump.ledge.top + centimeter
}

fn stuttered(from_ms: Int, to_ms: Int) -> Outcome {
  frames = Frames.steady(100, jump_duration).dragged(from_ms * millisecond, to_ms * millisecond)
  jump.outcome(game_loop.run_per_frame(jump.scene(), frames, :end_point))
}

test "where a stutter comes decides what goes wrong" {
  expect stuttered(210, 230) == :landed
  expect stuttered(210, 350) == :missed
  expect stuttered(610, 700) == :through_ledge
  expect stuttered(410, 1000) == :through_floor
  expect stuttered(1010, 1190) == :landed
}

test "a first frame of 440 ms or more takes the whole jump, and a tick less leaves some" {
  steady = Frames.steady(tuned_rate, jump_duration)
  for (ticks, expected) in [(4399, Outcome.missed), (4400, :grounded), (11_960, :grounded)] {
    frames = steady.dragged(steady.boundaries[1], ticks)
    expect jump.outcome(game_loop.run_per_frame(jump.scene(), frames, :end_point)) == expected
  }
}

type Millisecond = Int where 0 <= it <= 1200

test "however the frames are dragged, the verdict agrees with where she ends up" (
  drags: List<(Millisecond, Millisecond)>,
) {
  var frames = stutter(200, 260)
  for (from, to) in drags {
    boundary = frames.nearest(from * millisecond) else panic("a drag leaves a boundary")
    frames = frames.dragged(boundary, frames.within_reach(to * millisecond))
  }

  plain = game_loop.run_per_frame(jump.scene(), frames, :end_point)
  expect (jump.outcome(plain) == :through_floor) == (plain.last_state().at.y <= jump.floor.bottom)
  expect (jump.outcome(plain) == :grounded) == plain.states.all(state => state.at.y == 0)
  expect plain.peak() <= jump.true_peak()

  // With the cures, a stutter can only make her late.
  cured = cures.run_with(Cure.all, jump.scene(), frames)
  expect jump.outcome(cured) == :landed
    or (jump.outcome(cured) == :unfinished and cured.states.size < 32)
}
