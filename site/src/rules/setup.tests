type StepLength = Int where 5 <= it <= 50
type Limit = Int where 1 <= it <= 20
type Moment = Int where 40 <= it <= 11_960

// The proofs are about calls that return, so this is also what shows that the sliders' ranges do.
test "whatever the reader chooses, Pip is never drawn in a solid or below the floor" (
  step_ms: StepLength,
  most_steps: Limit,
  drags: List<(Moment, Moment)>,
) {
  var setup = Setup { step_ms, most_steps }
  for (from, to) in drags { setup.frames = setup.frames.dragged(from, to) }

  for run in Machine.all.map(machine => setup.run_at(machine)) + [setup.run_on(setup.frames).run] {
    expect run.pictures.all(
      picture => picture.at.y >= 0 and essay.jump.scene().is_clear(picture.at)
    )
  }
}

test "at every length of step, the outcome is the same on all four machines" {
  for step_ms in 5..=50 {
    setup = Setup { step_ms, most_steps: 20 }
    outcomes = Machine.all.map(machine => essay.jump.outcome(setup.run_at(machine)))
    expect outcomes == List.filled(4, outcomes[0]) and outcomes[0] is :landed | :missed
  }
}
