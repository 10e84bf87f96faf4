import ./cures { cure_sets }
import ./frames { Frames }
import ./game_loop { Picture }
import ./number_helpers { Place, case, case_at }
import ./units { Time, millisecond, second }

fn outcomes(numbers: Numbers, cures: [Cure]) -> List<Outcome> {
  verdicts(numbers, cures).map(verdict => verdict.outcome)
}

fn times(how_many: Int, outcome: Outcome) -> List<Outcome> { List.filled(how_many, outcome) }

test "a frame of 80 ms breaks figure 1's jump in one place, and one of 70 ms in none" {
  first = case("6 8.8 20 355 155 30 60 80")
  expect outcomes(first, []) == times(36, :landed) + [:through_ledge]
  expect first_to_show(verdicts(first, [])) == 36 and lowest_sure_rate(first, []) == 39
  expect advise(first) == :either

  milder = case("6 8.8 20 355 155 30 60 70")
  expect outcomes(milder, []) == times(37, :landed) and first_to_show(verdicts(milder, [])) == 0
  expect advise(milder) == :no_cure
}

test "a frame of 250 ms needs fixed steps" {
  numbers = case("6 8.8 20 355 155 30 60 250")
  expect outcomes(numbers, [])
    == times(31, :missed) + times(4, :through_ledge) + times(2, :through_floor)
  expect outcomes(numbers, [:sweeping]) == times(35, :missed) + times(2, :landed)
  expect outcomes(numbers, [:fixed_steps]) == times(38, :landed)
  expect outcomes(numbers, Cure.all) == times(38, :landed)
  expect lowest_sure_rate(numbers, [:fixed_steps]) == 10 and advise(numbers) == :fixed_steps
}

test "a frame of 500 ms takes the whole jump, or else puts her through the floor" {
  numbers = case("6 8.8 20 355 155 30 60 500")
  expect outcomes(numbers, []) == [Outcome.grounded] + times(36, :through_floor)
  expect outcomes(numbers, [:fixed_steps]) == times(38, :landed)
}

test "a thin ledge needs both cures" {
  numbers = case("6 8.8 20 355 155 5 60 100")
  expect steady_outcome(numbers, [], 60) == :landed and lowest_sure_rate(numbers, []) == 65
  expect outcomes(numbers, []) == times(37, :through_floor)
  expect outcomes(numbers, [:fixed_steps]) == times(52, :through_ledge)
  expect lowest_sure_rate(numbers, [:fixed_steps]) is none
  expect outcomes(numbers, [:fixed_steps, :sweeping]) == times(38, :landed)
  expect advise(numbers) == :both
}

test "a high ledge has no cure, and a low thin one needs swept checks" {
  high = case("6 8.8 20 355 160 30 60 80")
  expect steady_outcome(high, [], 60) == :landed
  expect outcomes(high, []).size == 36 and not outcomes(high, []).has(:landed)
  expect steady_outcome(high, [:fixed_steps], 60) == :missed and advise(high) == :retune

  low = case("6 8.8 20 355 100 10 60 100")
  tried = outcomes(low, [])
  expect tried.size == 44 and tried.count(outcome => outcome == :landed) == 38
  expect first_to_show(verdicts(low, [])) == 38
    and tried[38] == :through_floor
    and advise(low) == :sweeping
}

test "a jump under real gravity, and one that takes 486 frames" {
  real = case("5 6.3 9.8 450 150 20 30 120")
  expect outcomes(real, []) == times(26, :landed) + times(2, :through_ledge)
  expect lowest_sure_rate(real, []) == 23 and outcomes(real, [:sweeping]) == times(28, :landed)
  expect outcomes(case("8 15 8 2000 500 10 144 500"), [:sweeping]) == times(486, :landed)
}

test "a cap under 72 ms saves figure 1's jump, and leaves the other machines as they were" {
  for (cap, last, advice) in [
    (80, Outcome.through_ledge, Advice.either),
    (72, :through_ledge, :either),
    (71, :landed, :no_cure),
  ] {
    numbers = case("6 8.8 20 355 155 30 60 80 {cap}")
    expect outcomes(numbers, []) == times(36, :landed) + [last]
    expect advise(numbers) == advice and lowest_sure_rate(numbers, []) == 39
  }
}

test "a frame of 250 ms needs fixed steps under a cap of 100 ms, and no cure under one of 50" {
  loose = case("6 8.8 20 355 155 30 60 250 100")
  expect outcomes(loose, []) == times(34, :missed) + times(3, :through_ledge)
  expect outcomes(loose, [:sweeping]) == times(34, :missed) + times(3, :landed)
  expect advise(loose) == :fixed_steps

  tight = case("6 8.8 20 355 155 30 60 250 50")
  expect outcomes(tight, []) == times(37, :landed) and advise(tight) == :no_cure
}

test "at every corner of the ranges, she comes down well short of the floor's far end" {
  for corner in 0..512 {
    numbers = case_at(List.filled_by(9, bit => 100 * ((corner >> bit) & 1)))
    for chosen in cure_sets {
      last = count(numbers, chosen) - 1
      for frame in [0, last / 2, last] {
        run = fly_try(numbers, chosen, frame).run
        expect run.last_state().at.x < entered.far_end * 2 / 3
        expect numbers.jump().outcome(run) != :unfinished
      }

      expect numbers.jump().true_curve().size >= 2
    }
  }
}

// This is why flight_loops.stet and game_loop.stet each have loops of their own.
test "any try is what the essay's own loops make of its capped frames, until she's down" (
  places: [Place; 9],
  when: Place,
) {
  numbers = case_at(places.map(place => Int(place)))
  (scene, floor) = (numbers.jump().scene(), numbers.jump().floor)
  cap = numbers.get(:cap).units / 10 * millisecond
  for chosen in cure_sets {
    frame = (count(numbers, chosen) - 1) * when / 100
    var waits = Frames.steady(numbers.rate(), 30 * second).lengths()
    waits[frame] = numbers.long_frame()
    var lengths = List<Time>()
    while lengths.sum() < 5 * second { lengths.push(min(waits[lengths.size], cap)) }

    whole = cures.run_with(chosen, scene, frames_of(lengths))
    down = whole.states[1..].find_where(state => {
      scene.is_standing(state.at) or state.at.y <= floor.bottom
    }) else panic("she comes down within five seconds")

    flown = fly_try(numbers, chosen, frame)
    frames_before = whole.pictures.count(picture => picture.updates <= down)
    expect flown.run.states == whole.states[..down + 2]
    expect flown.frame_count() == frames_before and frame < frames_before
    expect flown.duration() == waits[..frames_before].sum()
    for i, picture in whole.pictures[..frames_before] {
      expect flown.run.pictures[i] == Picture { ..picture, time: waits[..i].sum() }
    }
  }
}

// A drag from just after the last boundary adds another, and swallows any that were in between.
fn frames_of(lengths: [Time]) -> Frames {
  duration = lengths.sum() + 10 * millisecond
  var made = Frames.steady(1, duration), time = 0
  for length in lengths {
    made = made.dragged(time + 1, time + length)
    time += length
  }

  made
}
