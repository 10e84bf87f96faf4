import ./cures { Cure }

fn outcomes(presses: [Time], chosen: [Cure]) -> List<Outcome> {
  cures.trials_with(chosen, scene(presses), time_limit).map(trial => ending(trial.run).outcome)
}

test "the designer's run works on two machines, and with the cures on all four" {
  expect outcomes(designers_presses, []) == [:finished, :finished, :fell, :fell]
  expect outcomes(designers_presses, Cure.all) == List.filled(4, Outcome.finished)
}

test "the essay's dare can be done: a later third jump gets all four home with no cures" {
  expect outcomes([18_500, 32_000, 47_500], []) == List.filled(4, Outcome.finished)
}

test "without a jump she falls in the gap, and after just one she's left at the hurdle" {
  expect outcomes([], Cure.all) == List.filled(4, Outcome.fell)
  expect outcomes(designers_presses[..1], Cure.all) == List.filled(4, Outcome.out_of_time)
}

// Presses that are near the designer's get far enough to meet the whole level.
test "with the cures, any play ends the same way everywhere, and skips nothing" (
  slips: (i8, i8, i8),
  extra: List<u8>,
) {
  offsets = [slips.0, slips.1, slips.2]
  presses = List.filled_by(3, i => designers_presses[i] + Int(offsets[i]) * 3 * millisecond)
    + extra.map(n => Int(n) * 40 * millisecond)
  trials = cures.trials_with(Cure.all, scene(presses), time_limit)
  for trial in trials {
    expect trial.run.states == trials[0].run.states and trial.run.skip_count() == 0
    expect Ending { ..ending(trial.run), time: 0 } == Ending { ..ending(trials[0].run), time: 0 }
  }
}

// The page runs the whole level again at each press, which is only fair if this holds.
test "a press never changes what has already been shown" (moment: u16, is_cured: Bool) {
  chosen = if is_cured { Cure.all[..] } else { Cure.all[..0] }
  earlier = designers_presses.filter(press => press < moment)
  without = cures.trials_with(chosen, scene(earlier), time_limit)
  for i, trial in cures.trials_with(chosen, scene(earlier + [Int(moment)]), time_limit) {
    expect trial.run.picture_at(moment) == without[i].run.picture_at(moment)
  }
}
