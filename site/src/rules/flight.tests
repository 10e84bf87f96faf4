import ./cures { cure_sets }
import ./essay
import ./machines { fastest_rate, slowest_rate }
import ./pacing { long_frame, steady, with_cap }
import ./units { millisecond, second }

test "at every steady rate, the flight is figure 1's jump until she's down, and has its verdict" {
  for rate in slowest_rate..=fastest_rate {
    flown = fly(essay.jump, [], steady(rate)).run
    laptop = machines.plain_run(essay.jump.scene(), essay.jump_duration, rate)
    expect flown.states == laptop.states[..flown.states.size]
    expect essay.jump.outcome(flown) == essay.jump.outcome(laptop)
  }
}

test "a flight ends with the update that lands her, or takes her through the floor" {
  landing = fly(essay.jump, [], steady(60))
  expect landing.frame_count() == 37 and landing.run.last_state().at.y == essay.jump.ledge.top
  fall = fly(essay.jump, [], long_frame(60, 1, 500)).run
  expect fall.states.map(state => state.at.y < 0).count(is_under => is_under) == 1
  expect essay.jump.outcome(fall) == :through_floor
}

test "a first frame that takes the whole jump is the whole flight" {
  flight = fly(essay.jump, [], long_frame(60, 0, 500))
  expect flight.frame_count() == 1 and essay.jump.outcome(flight.run) == :grounded
}

test "with fixed steps, a long frame drops the steps that it can't run" {
  dropped = [(0, 250), (1, 250), (0, 500), (0, 100), (37, 250)].map(((frame, length)) => {
    fly(essay.jump, [:fixed_steps], long_frame(60, frame, length)).dropped
  })

  expect dropped == [1400, 1600, 4000, 0, 1600]
  expect fly(essay.jump, [], long_frame(60, 0, 250)).dropped == 0
}

test "blending draws her a step behind, but the last picture has her where she landed" {
  run = fly(essay.jump, [:fixed_steps, :blending], steady(100)).run
  expect run.pictures[5].at.x == essay.jump.run_speed * 30 * millisecond
  expect run.picture_at(2 * second).at == run.last_state().at
  expect run.last_state().at.y == essay.jump.ledge.top
}

test "the game takes a frame to be no longer than the cap, but its picture waits for all of it" {
  capped = fly(essay.jump, [], with_cap(long_frame(50, 1, 250), 50))
  expect capped.run.states == fly(essay.jump, [], long_frame(50, 1, 50)).run.states
  expect capped.run.pictures[..4].map(picture => picture.time) == [0, 200, 2700, 2900]
  expect capped.dropped == 200 * millisecond
}

test "a cap shortens steady frames too, whichever cures are on" {
  for cures in cure_sets {
    slow = fly(essay.jump, cures, with_cap(steady(10), 25))
    fast = fly(essay.jump, cures, steady(40))
    expect slow.run.states == fast.run.states and fast.dropped == 0
    expect slow.run.pictures
      == fast.run.pictures.map(picture => Picture { ..picture, time: 4 * picture.time })
    expect slow.dropped == 3 * fast.duration()
  }
}

// Of 250 ms, a cap of 150 cuts 100. That leaves seven steps, of which the limit drops two.
test "with fixed steps, what the cap cuts is dropped along with the steps that can't be run" {
  dropped = [250, 249, 150, 50].map(cap => {
    fly(essay.jump, [:fixed_steps], with_cap(long_frame(60, 0, 250), cap)).dropped
  })

  expect dropped == [1400, 1410, 1400, 2000]
}
