import ./frames { Frames }
import ./machines { fastest_rate, slowest_rate }
import ./units { millisecond }

fn long_frame(rate: Rate, frame: Int, milliseconds: Int) -> Pacing {
  Pacing { rate, long: LongFrame { frame, length: milliseconds * millisecond } }
}

test "a long frame takes one frame's place, and the others keep their lengths" {
  steady = Frames.steady(60, second).lengths()
  expect List.filled_by(60, frame => Pacing { rate: 60 }.length(frame)) == steady
  expect List.filled_by(60, frame => long_frame(60, 3, 80).length(frame))
    == steady[..3] + [800] + steady[4..]
}

test "at every steady rate, the flight is figure 1's jump until she's down, and has its verdict" {
  for rate in slowest_rate..=fastest_rate {
    flown = fly(jumps.usual, [], Pacing { rate }).run
    laptop = machines.plain_run(jumps.scene, jumps.duration, rate)
    expect flown.states == laptop.states[..flown.states.size]
    expect jumps.outcome(flown) == jumps.outcome(laptop)
  }
}

test "a flight ends with the update that lands her, or takes her through the floor" {
  landing = fly(jumps.usual, [], Pacing { rate: 60 })
  expect landing.frame_count() == 37 and landing.run.last_state().at.y == jumps.ledge.top
  fall = fly(jumps.usual, [], long_frame(60, 1, 500)).run
  expect fall.states.map(state => state.at.y < 0).count(is_under => is_under) == 1
  expect jumps.outcome(fall) == :through_floor
}

test "a first frame that takes the whole jump is the whole flight" {
  flight = fly(jumps.usual, [], long_frame(60, 0, 500))
  expect flight.frame_count() == 1 and jumps.outcome(flight.run) == :grounded
}

test "with fixed steps, a long frame drops the steps that it can't run" {
  dropped = [(0, 250), (1, 250), (0, 500), (0, 100), (37, 250)].map(((frame, length)) => {
    fly(jumps.usual, [:fixed_steps], long_frame(60, frame, length)).books?.dropped
  })

  expect dropped == [1400, 1600, 4000, 0, 1600]
  expect fly(jumps.usual, [], long_frame(60, 0, 250)).books is none
}

test "blending draws her a step behind, but the last picture has her where she landed" {
  run = fly(jumps.usual, [:fixed_steps, :blending], Pacing { rate: 100 }).run
  expect run.pictures[5].at.x == jumps.run_speed * 30 * millisecond
  expect run.picture_at(2 * second).at == run.last_state().at
  expect run.last_state().at.y == jumps.ledge.top
}
