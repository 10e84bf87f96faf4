// The two game loops again, for a flight. `run_per_frame` and `run_fixed` in game_loop.stet play
// through frames that are known beforehand, and these take capped frames until Pip is down.
//
// Keep the two pairs apart. tries.tests checks one against the other, and a slip in shared code
// would change both and go unseen.
part of flight

fn fly_per_frame(jump: Jump, pacing: Pacing, check: Check) -> Flight {
  claim ends_when_down(result.run.states, jump) and is_paced_by(result.run, pacing)
  claim is_flagged_truly(result.run.states, jump.scene(), check)
  claim follows_pacing(result.run, jump.scene(), pacing, check)
  claim accounts_for_time(result, pacing, false)

  scene = jump.scene()
  var states: List<State> = [scene.first_state()]
  var boundaries: List<Time> = [0], cut = 0
  while not is_down(jump, scene, states[states.size - 1]) {
    // The states are the flight so far, and each has a boundary by the player's clock.
    invariant is_in_flight(states, jump) and is_flagged_truly(states, scene, check)
    invariant boundaries.size == states.size and boundaries[0] == 0

    // The game's clock is behind the player's by what the cap has cut off.
    invariant states[states.size - 1].time == pacing.game_time(states.size - 1)
    invariant cut >= 0 and boundaries[states.size - 1] == states[states.size - 1].time + cut
    invariant every n in 1..states.size {
      states[n] == scene.update(states[n - 1], pacing.capped(n - 1), check)
        and states[n].time == states[n - 1].time + pacing.capped(n - 1)
        and boundaries[n] == boundaries[n - 1] + pacing.length(n - 1)
    }

    frame = states.size - 1
    (waited, given) = (pacing.length(frame), pacing.capped(frame))
    states.push(scene.update(states[frame], given, check))
    boundaries.push(boundaries[frame] + waited)
    cut += waited - given
  }

  pictures = List.filled_by(states.size, i => {
    Picture { time: boundaries[i], at: states[i].at, updates: i }
  })

  Flight { run: Run(states, pictures), dropped: cut }
}

fn fly_fixed(jump: Jump, pacing: Pacing, check: Check, is_blended: Bool) -> Flight {
  claim ends_when_down(result.run.states, jump) and is_paced_by(result.run, pacing)
  claim is_flagged_truly(result.run.states, jump.scene(), check)
  claim is_stepped(result.run.states, jump.scene(), stepping.step, check)
  claim runs_due_steps(result.run, pacing, is_blended)
  claim accounts_for_time(result, pacing, true)

  scene = jump.scene()
  var ledger = Ledger(stepping)
  var states: List<State> = [scene.first_state()]
  var pictures = List<Picture>(), cut = 0
  while not is_down(jump, scene, states[states.size - 1]) {
    // The states are the flight so far. They keep up with the books until she's down.
    invariant is_in_flight(states, jump) and is_flagged_truly(states, scene, check)
    invariant is_stepped(states, scene, stepping.step, check)
    invariant ledger.stepping == stepping and states.size <= ledger.steps + 1
    invariant states.size == ledger.steps + 1 or is_down(jump, scene, states[states.size - 1])
    invariant leads_up_to(pictures, ledger, cut, pacing)
    invariant pictures.is_empty()
      or not is_down(jump, scene, states[pictures[pictures.size - 1].updates])
    invariant every i, picture in pictures {
      is_placed(picture, pacing.game_time(i), states, stepping.step, is_blended)
    }

    (waited, given) = (pacing.length(pictures.size), pacing.capped(pictures.size))
    pictures.push(Picture { ..picture_of(states, ledger, is_blended), time: ledger.elapsed + cut })
    _ = ledger.enter(given)
    cut += waited - given
    step_until_down(edit states, jump, scene, check, ledger.steps)
  }

  // This one isn't blended, or it would leave her in the air for good.
  last = states.size - 1
  pictures.push(Picture { time: ledger.elapsed + cut, at: states[last].at, updates: last })
  Flight { run: Run(states, pictures), dropped: cut + ledger.dropped }
}

// The pictures are those of each boundary before the one that the ledger has got to.
spec fn leads_up_to(pictures: [Picture], ledger: Ledger, cut: Time, pacing: Pacing) -> Bool {
  if pictures.is_empty() {
    return ledger.elapsed == 0 and ledger.steps == 0 and cut == 0
  }

  last = pictures[pictures.size - 1]
  pictures[0].time == 0
    and pictures[0].updates == 0
    and ledger.elapsed == pacing.game_time(pictures.size)
    and ledger.elapsed + cut == last.time + pacing.length(pictures.size - 1)
    and ledger.steps == last.updates + steps_in(pacing, pictures.size - 1)
    and every i in 1..pictures.size {
      pictures[i].time == pictures[i - 1].time + pacing.length(i - 1)
        and pictures[i].updates - pictures[i - 1].updates == steps_in(pacing, i - 1)
    }
    and every later in 0..pictures.size {
      every earlier in 0..later { pictures[earlier].time < pictures[later].time }
    }
}

// Runs steps until there have been this many in all, or she's down.
fn step_until_down(edit states: List<State>, jump: Jump, scene: Scene, check: Check, steps: Int) {
  proved require scene == jump.scene() and is_in_flight(states, jump) and states.size <= steps + 1
  proved require is_flagged_truly(states, scene, check)
    and is_stepped(states, scene, stepping.step, check)
  claim is_in_flight(states, jump) and is_flagged_truly(states, scene, check)
  claim is_stepped(states, scene, stepping.step, check)
  claim old states.size <= states.size <= steps + 1 and states[..old states.size] == old states
  claim states.size == steps + 1 or is_down(jump, scene, states[states.size - 1])

  while states.size <= steps and not is_down(jump, scene, states[states.size - 1]) {
    invariant is_in_flight(states, jump) and is_flagged_truly(states, scene, check)
    invariant is_stepped(states, scene, stepping.step, check)

    states.push(scene.update(states[states.size - 1], stepping.step, check))
  }
}
