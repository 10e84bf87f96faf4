import ./cures { Cure }
import ./frames { Frames }
import ./machines

test "the four machines land, land, miss and fall through the floor" {
  outcomes = machines.plain_trials(scene, duration).map(trial => outcome(trial.run))
  expect outcomes == [:landed, :landed, :missed, :through_floor]
}

// After n frames of d seconds, her height is n·d·(8.8 − 10·(n + 1)·d) meters.
test "the peak is 1.936 m on the parabola, 1.72 m at 20 fps and 1.52 m at 10" {
  expect true_peak == 1936 * meter / 1000
  expect peak(machines.plain_run(scene, duration, 20)) == 172 * centimeter
  expect peak(machines.plain_run(scene, duration, 10)) == 152 * centimeter
}

test "the true curve ends on top of the ledge" {
  end = usual.true_curve().last() else panic("the curve has points")
  expect end.x > ledge.left and ledge.top <= end.y < ledge.top + centimeter
}

test "a true curve stops at a ledge of any thinness, or else at the floor" {
  thin = Jump { ..usual, ledge: Solid { ..ledge, bottom: ledge.top - 1 } }
  expect thin.true_curve() == usual.true_curve()

  // With half the gravity she's in the air for 1.76 s.
  floaty = Jump {
    ..usual,
    gravity: 100,
    ledge: Solid { ..ledge, bottom: 5 * meter, top: 6 * meter },
  }

  expect floaty.true_curve().last() == Point { x: 1056 * centimeter, y: 0 }
}

fn stuttered(from_ms: Int, to_ms: Int) -> Outcome {
  frames = Frames.steady(100, duration).dragged(from_ms * millisecond, to_ms * millisecond)
  outcome(game_loop.run_per_frame(scene, frames, :end_point))
}

test "where a stutter comes decides what goes wrong" {
  expect stuttered(210, 230) == :landed
  expect stuttered(210, 350) == :missed
  expect stuttered(610, 700) == :through_ledge
  expect stuttered(410, 1000) == :through_floor
  expect stuttered(1010, 1190) == :landed
}

test "a first frame of 440 ms or more takes the whole jump, and a tick less leaves some" {
  steady = Frames.steady(tuned_rate, duration)
  for (ticks, expected) in [(4399, Outcome.missed), (4400, :grounded), (11_960, :grounded)] {
    frames = steady.dragged(steady.boundaries[1], ticks)
    expect outcome(game_loop.run_per_frame(scene, frames, :end_point)) == expected
  }
}

type Millisecond = Int where 0 <= it <= 1200

test "however the frames are dragged, the verdict agrees with where she ends up" (
  drags: List<(Millisecond, Millisecond)>,
) {
  var frames = stutter(200, 260)
  for (from, to) in drags {
    boundary = frames.nearest(from * millisecond) else panic("a drag leaves a boundary")
    frames = frames.dragged(boundary, frames.within_reach(to * millisecond))
  }

  plain = game_loop.run_per_frame(scene, frames, :end_point)
  expect (outcome(plain) == :through_floor) == (plain.last_state().at.y <= floor.bottom)
  expect (outcome(plain) == :grounded) == plain.states.all(state => state.at.y == 0)
  expect peak(plain) <= true_peak

  // With the cures, a stutter can only make her late.
  cured = cures.run_with(Cure.all, scene, frames)
  expect outcome(cured) == :landed or (outcome(cured) == :unfinished and cured.states.size < 32)
}
