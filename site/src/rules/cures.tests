// Between them, these take both game loops and both checks, and blend once.
pub const cure_sets: List<List<Cure>> = [[], [:sweeping], [:fixed_steps], Cure.all]

// In order: the jump, friction, the wall and judder.
fn statuses(cures: [Cure]) -> List<Status> { Problem.all.map(problem => problem.status(cures)) }

const by_steps = Status.cured(:fixed_steps)

test "with no cures there are three problems, and blending alone changes nothing" {
  expect statuses([]) == [:broken, :broken, :broken, :fine]
  expect statuses([:blending]) == statuses([])
}

test "fixed steps cure the jump and friction, leave the wall, and bring judder" {
  expect statuses([:fixed_steps]) == [by_steps, by_steps, :broken, :side_effect]
}

test "sweeping cures only the wall" {
  expect statuses([:sweeping]) == [:broken, :broken, :cured(:sweeping), :fine]
}

test "blending cures only the judder" {
  expect statuses([:fixed_steps, :blending]) == [by_steps, by_steps, :broken, :cured(:blending)]
}

test "all three together cure everything, and every machine makes the ledge" {
  expect statuses(Cure.all) == [by_steps, by_steps, :cured(:sweeping), :cured(:blending)]
  expect Problem.jump.trials(Cure.all).all(trial => essay.jump.outcome(trial.run) == :landed)
}
