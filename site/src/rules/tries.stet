// Nobody knows when a player's long frame came, so it's tried in the place of each frame in turn.
// Here the tries count from 0, as the frames do.
import ./cures { Cure }
import ./flight { Flight, fly, keeps_to_cap }
import ./frames { Rate }
import ./geometry { is_buried }
import ./jump as jumps { Outcome }
import ./machines { fastest_rate, slowest_rate }
import ./numbers as entered { Numbers }
import ./pacing { LongFrame, Pacing }

spec fn stays_out_of_solids(flight: Flight, numbers: Numbers) -> Bool {
  every state in flight.run.states { not is_buried(state.at, numbers.jump().scene().solids) }
}

fn fly_steadily(numbers: Numbers, cures: [Cure], rate: Rate) -> Flight {
  claim keeps_to_cap(result, cures, numbers.cap()) and stays_out_of_solids(result, numbers)

  fly(numbers.jump(), cures, Pacing { rate, cap: numbers.cap() })
}

pub fn fly_try(numbers: Numbers, cures: [Cure], frame: Int) -> Flight {
  claim keeps_to_cap(result, cures, numbers.cap()) and stays_out_of_solids(result, numbers)

  long = LongFrame { frame, length: numbers.long_frame() }
  fly(numbers.jump(), cures, Pacing { rate: numbers.rate(), long, cap: numbers.cap() })
}

// A cap of 500 ms changes no frame, long or steady, at any rate that the figure tries.
pub proof fn widest_cap_changes_no_frame(numbers: Numbers, pacing: Pacing, frame: Int) {
  require numbers.get(:cap) == 500 and pacing.cap == numbers.cap()
  require pacing.rate >= slowest_rate and frame >= 0
  require if pacing.long is some(long) { long.length == numbers.long_frame() }

  claim pacing.capped(frame) == pacing.length(frame)
}

pub fn steady_outcome(numbers: Numbers, cures: [Cure], rate: Rate) -> Outcome {
  numbers.jump().outcome(fly_steadily(numbers, cures, rate).run)
}

spec fn try_outcome(numbers: Numbers, cures: [Cure], frame: Int) -> Outcome {
  numbers.jump().outcome(fly_try(numbers, cures, frame).run)
}

// There's a try for each frame of the steady run.
pub fn count(numbers: Numbers, cures: [Cure]) -> Int {
  claim result >= 1

  fly_steadily(numbers, cures, numbers.rate()).frame_count()
}

// `ends_on_top` is for a try that goes through the ledge, and yet ends standing on it.
pub data Verdict { outcome: Outcome, ends_on_top: Bool }

pub fn verdicts(numbers: Numbers, cures: [Cure]) -> List<Verdict> {
  claim result.size == count(numbers, cures)
  claim every frame, verdict in result { verdict.outcome == try_outcome(numbers, cures, frame) }

  List.filled_by(count(numbers, cures), frame => {
    (jump, run) = (numbers.jump(), fly_try(numbers, cures, frame).run)
    outcome = jump.outcome(run)
    ends_on_top = outcome == :through_ledge and run.last_state().at.y == jump.ledge.top
    Verdict { outcome, ends_on_top }
  })
}

// The first try that doesn't land, or else the first.
pub fn first_to_show(tried: [Verdict]) -> Int {
  claim if tried.all(verdict => verdict.outcome == :landed) {
    result == 0
  } else {
    0 <= result < tried.size
      and tried[result].outcome != :landed
      and every n in 0..result { tried[n].outcome == :landed }
  }

  tried.find_where(verdict => verdict.outcome != :landed) else 0
}

// The lowest rate from which she lands at every steady rate up to the fastest, if there's one.
pub fn lowest_sure_rate(numbers: Numbers, cures: [Cure]) -> Int? {
  claim (result is none) == (steady_outcome(numbers, cures, fastest_rate) != :landed)
  claim if result is some(lowest) {
    slowest_rate <= lowest <= fastest_rate
      and (lowest == slowest_rate or steady_outcome(numbers, cures, lowest - 1) != :landed)
      and every rate in lowest..=fastest_rate { steady_outcome(numbers, cures, rate) == :landed }
  }

  for rate in reverse slowest_rate..=fastest_rate {
    if steady_outcome(numbers, cures, rate) != :landed {
      return if rate == fastest_rate { none } else { rate + 1 }
    }
  }

  slowest_rate
}

pub table Advice | label: Str {
  no_cure        | "No cure is needed"
  either         | "Ask for fixed steps or swept checks"
  fixed_steps    | "Ask for fixed steps"
  sweeping       | "Ask for swept checks"
  both           | "Ask for fixed steps and swept checks"
  retune         | "No cure is enough, so retune the jump"
}

// Whether a designer who follows the advice might end up with just these cures.
spec fn Advice.offers(self, has_steps: Bool, has_sweeping: Bool) -> Bool {
  match self {
    :no_cure => not has_steps and not has_sweeping
    :either => has_steps != has_sweeping
    :fixed_steps => has_steps and not has_sweeping
    :sweeping => has_sweeping and not has_steps
    :both => has_steps and has_sweeping
    :retune => false
  }
}

spec fn always_lands(numbers: Numbers, has_steps: Bool, has_sweeping: Bool) -> Bool {
  if has_steps and has_sweeping { return lands_under(numbers, [:fixed_steps, :sweeping]) }
  if has_steps { return lands_under(numbers, [:fixed_steps]) }
  if has_sweeping { lands_under(numbers, [:sweeping]) } else { lands_under(numbers, []) }
}

spec fn lands_under(numbers: Numbers, cures: [Cure]) -> Bool {
  steady_outcome(numbers, cures, numbers.rate()) == :landed
    and every frame in 0..count(numbers, cures) { try_outcome(numbers, cures, frame) == :landed }
}

// Blending changes only the pictures, so it's never asked for.
pub fn advise(numbers: Numbers) -> Advice {
  // It offers just the cures that make the steady run and every try land, with none to spare.
  claim every has_steps: Bool {
    every has_sweeping: Bool {
      can_spare = (has_steps and always_lands(numbers, false, has_sweeping))
        or (has_sweeping and always_lands(numbers, has_steps, false))
        or ((has_steps or has_sweeping) and always_lands(numbers, false, false))
      result.offers(has_steps, has_sweeping)
        == (always_lands(numbers, has_steps, has_sweeping) and not can_spare)
    }
  }

  // Nobody is sent to retune a jump that a cure would have saved.
  claim (result == :retune) == every has_steps: Bool {
    every has_sweeping: Bool { not always_lands(numbers, has_steps, has_sweeping) }
  }

  if is_enough(numbers, []) { return :no_cure }
  match (is_enough(numbers, [:fixed_steps]), is_enough(numbers, [:sweeping])) {
    (true, true) => :either
    (true, false) => :fixed_steps
    (false, true) => :sweeping
    (false, false) => if is_enough(numbers, [:fixed_steps, :sweeping]) { :both } else { :retune }
  }
}

fn is_enough(numbers: Numbers, cures: [Cure]) -> Bool {
  claim result == lands_under(numbers, cures)

  steady_outcome(numbers, cures, numbers.rate()) == :landed
    and verdicts(numbers, cures).all(verdict => verdict.outcome == :landed)
}
