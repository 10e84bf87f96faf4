import ./machines

type Pace = Int where 10 <= it <= 30
type Thickness = Int where 5 <= it <= 80
type Distance = Int where 200 <= it <= 550
type UsualRate = Int where 10 <= it <= 144

// At 18 m/s, frames end at 4.5 m on the desk, at 4.2 and 4.8 on the handheld, and at 3.6 and 4.8 on
// the laptop. The wall is from 4.4 to 4.6.
test "the two slow machines skip the wall" {
  trials = machines.plain_trials(Dash {}.scene(), duration)
  expect trials.map(trial => trial.run.skip_count()) == [0, 0, 1, 1]
}

test "a dash is flagged if it ends beyond the wall, and otherwise it ends against it" (
  speed: Pace,
  thickness: Thickness,
  distance: Distance,
  rate: UsualRate,
) {
  dash = Dash { speed, thickness, distance }
  run = machines.plain_run(dash.scene(), duration, rate)
  end = run.last_state().at.x
  if end >= (distance + thickness) * centimeter {
    expect run.skip_count() == 1 and rate < dash.safe_rate()
  } else {
    expect run.skip_count() == 0 and end == distance * centimeter
  }
}

// 18 m/s is 20 cm in 11.11 ms, and at 90 fps some frames are 11.2.
expect Dash {}.safe_rate() == 91

// 18 m/s is 18 cm in 10 ms, which is every frame at 100 fps.
expect Dash { thickness: 18 }.safe_rate() == 100
