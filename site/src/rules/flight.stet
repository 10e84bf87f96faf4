// A jump that's played until Pip is down, however many frames that takes.
import ./cures { Cure, check_under, stepping }
import ./game_loop { Picture, Run, is_flagged_truly, is_placed, is_stepped, picture_of }
import ./jump as jumps { Jump }
import ./ledger { Ledger, steps_between }
import ./pacing { Pacing }
import ./physics { Check, Scene, State }
import ./units { Time, speed_per_tick }

// The pictures go by the player's clock. `dropped` is the time that the player waited and the game
// will never simulate, whether the cap cut it off or the limit on steps did.
pub data Flight { run: Run, dropped: Time }

pub fn Flight.frame_count(self) -> Int { @run.pictures.size - 1 }
pub fn Flight.duration(self) -> Time { @run.pictures[@frame_count()].time }

// Whether the update left her standing, or took her through the floor.
fn is_down(jump: Jump, scene: Scene, state: State) -> Bool {
  state.time > 0
    and (scene.is_standing(state.at) or state.skips.any(skip => skip.solid == jump.floor))
}

// She started the jump, has been under its gravity since, and wasn't down before the last of these
// states.
spec fn is_in_flight(states: [State], jump: Jump) -> Bool {
  states.size >= 1
    and states[0] == jump.scene().first_state()
    and every n in 0..states.size - 1 { not is_down(jump, jump.scene(), states[n]) }
    and every n in 1..states.size {
      states[n].time > 0 and jump.scene().is_pulled(states[n - 1], states[n])
    }
}

// The last update leaves her down, and no earlier one does.
spec fn ends_when_down(states: [State], jump: Jump) -> Bool {
  is_in_flight(states, jump) and is_down(jump, jump.scene(), states[states.size - 1])
}

// There's a picture at each of the pacing's boundaries, and the last has her where she came down.
spec fn is_paced_by(run: Run, pacing: Pacing) -> Bool {
  last = run.pictures[run.pictures.size - 1]
  run.pictures.size >= 2
    and last.updates == run.states.size - 1
    and last.at == run.states[run.states.size - 1].at
    and every frame in 0..run.pictures.size - 1 {
      run.pictures[frame + 1].time == run.pictures[frame].time + pacing.length(frame)
    }
}

// Each frame has one update, as long as that frame is under the cap, and a picture of it.
spec fn follows_pacing(run: Run, scene: Scene, pacing: Pacing, check: Check) -> Bool {
  run.states.size == run.pictures.size
    and run.states[0] == scene.first_state()
    and every frame in 0..run.states.size - 1 {
      run.states[frame + 1] == scene.update(run.states[frame], pacing.capped(frame), check)
        and run.states[frame + 1].time == run.states[frame].time + pacing.capped(frame)
    }
    and every i, picture in run.pictures { picture.updates == i and picture.at == run.states[i].at }
}

// The steps that are due in a frame, by the game's clock.
spec fn steps_in(pacing: Pacing, frame: Int) -> Int {
  steps_between(stepping, pacing.game_time(frame), pacing.game_time(frame + 1))
}

// The steps that count as simulated. The last frame's all count, though they stop once she's down.
spec fn steps_counted(run: Run, pacing: Pacing) -> Int {
  last_frame = run.pictures.size - 2
  run.pictures[last_frame].updates + steps_in(pacing, last_frame)
}

// Each frame runs the steps that are due, but the last stops at the one that leaves her down. The
// earlier pictures are blended by the game's clock, and not the player's.
spec fn runs_due_steps(run: Run, pacing: Pacing, is_blended: Bool) -> Bool {
  count = run.pictures.size - 1
  run.pictures[count - 1].updates < run.pictures[count].updates <= steps_counted(run, pacing)
    and run.pictures[0].updates == 0
    and every i in 1..count {
      run.pictures[i].updates - run.pictures[i - 1].updates == steps_in(pacing, i - 1)
    }
    and every i in 0..count {
      is_placed(run.pictures[i], pacing.game_time(i), run.states, stepping.step, is_blended)
    }
}

// All that the player waited is simulated, carried over or dropped. The game uses no more than the
// cap gave it, and without fixed steps it simulates all of that.
spec fn accounts_for_time(flight: Flight, pacing: Pacing, has_steps: Bool) -> Bool {
  given = pacing.game_time(flight.frame_count())
  (simulated, carried) = if has_steps {
    (steps_counted(flight.run, pacing) * stepping.step, given % stepping.step)
  } else {
    (flight.run.states[flight.run.states.size - 1].time, 0)
  }

  flight.duration() == simulated + carried + flight.dropped
    and simulated + carried <= given <= flight.duration()
    and (has_steps or simulated == given)
}

// Nobody is shown a move that their engine's cap would have prevented. An update is as long as the
// player's wait or the cap, whichever is less, and no frame runs more steps than the cap can hold.
pub spec fn keeps_to_cap(flight: Flight, cures: [Cure], cap: Time) -> Bool {
  (states, pictures) = (flight.run.states, flight.run.pictures)
  every frame in 0..flight.frame_count() {
    (before, after) = (pictures[frame], pictures[frame + 1])
    if cures.has(:fixed_steps) {
      after.updates - before.updates <= cap.ceil_div(stepping.step)
    } else {
      states[frame + 1].time - states[frame].time == min(after.time - before.time, cap)
    }
  }
}

pub fn fly(jump: Jump, cures: [Cure], pacing: Pacing) -> Flight {
  spec check = check_under(cures)
  claim ends_when_down(result.run.states, jump) and is_paced_by(result.run, pacing)
  claim is_flagged_truly(result.run.states, jump.scene(), check)
  claim accounts_for_time(result, pacing, cures.has(:fixed_steps))
  claim keeps_to_cap(result, cures, pacing.cap)

  // Each cure is in force if it was chosen, and not otherwise.
  claim if cures.has(:fixed_steps) {
    is_stepped(result.run.states, jump.scene(), stepping.step, check)
      and runs_due_steps(result.run, pacing, cures.has(:blending))
  } else {
    follows_pacing(result.run, jump.scene(), pacing, check)
  }

  chosen: Check = if cures.has(:sweeping) { :swept } else { :end_point }
  if cures.has(:fixed_steps) { return fly_fixed(jump, pacing, chosen, cures.has(:blending)) }
  fly_per_frame(jump, pacing, chosen)
}

fn fly_per_frame(jump: Jump, pacing: Pacing, check: Check) -> Flight {
  claim ends_when_down(result.run.states, jump) and is_paced_by(result.run, pacing)
  claim is_flagged_truly(result.run.states, jump.scene(), check)
  claim follows_pacing(result.run, jump.scene(), pacing, check)
  claim accounts_for_time(result, pacing, false)

  scene = jump.scene()
  var states: List<State> = [scene.first_state()]
  var boundaries: List<Time> = [0], cut = 0
  while not is_down(jump, scene, states[states.size - 1]) {
    // The states are the flight so far, and each has a boundary by the player's clock.
    invariant is_in_flight(states, jump) and is_flagged_truly(states, scene, check)
    invariant boundaries.size == states.size and boundaries[0] == 0

    // The game's clock is behind the player's by what has been cut.
    invariant states[states.size - 1].time == pacing.game_time(states.size - 1)
    invariant cut >= 0 and boundaries[states.size - 1] == states[states.size - 1].time + cut
    invariant every n in 1..states.size {
      states[n] == scene.update(states[n - 1], pacing.capped(n - 1), check)
        and states[n].time == states[n - 1].time + pacing.capped(n - 1)
        and boundaries[n] == boundaries[n - 1] + pacing.length(n - 1)
    }

    frame = states.size - 1
    (waited, given) = (pacing.length(frame), pacing.capped(frame))
    states.push(scene.update(states[frame], given, check))
    boundaries.push(boundaries[frame] + waited)
    cut += waited - given
  }

  pictures = List.filled_by(states.size, i => {
    Picture { time: boundaries[i], at: states[i].at, updates: i }
  })

  Flight { run: Run(states, pictures), dropped: cut }
}

fn fly_fixed(jump: Jump, pacing: Pacing, check: Check, is_blended: Bool) -> Flight {
  claim ends_when_down(result.run.states, jump) and is_paced_by(result.run, pacing)
  claim is_flagged_truly(result.run.states, jump.scene(), check)
  claim is_stepped(result.run.states, jump.scene(), stepping.step, check)
  claim runs_due_steps(result.run, pacing, is_blended)
  claim accounts_for_time(result, pacing, true)

  scene = jump.scene()
  var ledger = Ledger(stepping)
  var states: List<State> = [scene.first_state()]
  var pictures = List<Picture>(), cut = 0
  while not is_down(jump, scene, states[states.size - 1]) {
    // The states are the flight so far. They keep up with the books until she's down.
    invariant is_in_flight(states, jump) and is_flagged_truly(states, scene, check)
    invariant is_stepped(states, scene, stepping.step, check)
    invariant ledger.stepping == stepping and states.size <= ledger.steps + 1
    invariant states.size == ledger.steps + 1 or is_down(jump, scene, states[states.size - 1])
    invariant leads_up_to(pictures, ledger, cut, pacing)
    invariant pictures.is_empty()
      or not is_down(jump, scene, states[pictures[pictures.size - 1].updates])
    invariant every i, picture in pictures {
      is_placed(picture, pacing.game_time(i), states, stepping.step, is_blended)
    }

    (waited, given) = (pacing.length(pictures.size), pacing.capped(pictures.size))
    pictures.push(Picture { ..picture_of(states, ledger, is_blended), time: ledger.elapsed + cut })
    _ = ledger.enter(given)
    cut += waited - given
    step_until_down(edit states, jump, scene, check, ledger.steps)
  }

  // This one isn't blended, or it would leave her in the air for good.
  last = states.size - 1
  pictures.push(Picture { time: ledger.elapsed + cut, at: states[last].at, updates: last })
  Flight { run: Run(states, pictures), dropped: cut + ledger.dropped }
}

// The pictures are those of each boundary before the one that the ledger has got to.
spec fn leads_up_to(pictures: [Picture], ledger: Ledger, cut: Time, pacing: Pacing) -> Bool {
  if pictures.is_empty() {
    return ledger.elapsed == 0 and ledger.steps == 0 and cut == 0
  }

  last = pictures[pictures.size - 1]
  pictures[0].time == 0
    and pictures[0].updates == 0
    and ledger.elapsed == pacing.game_time(pictures.size)
    and ledger.elapsed + cut == last.time + pacing.length(pictures.size - 1)
    and ledger.steps == last.updates + steps_in(pacing, pictures.size - 1)
    and every i in 1..pictures.size {
      pictures[i].time == pictures[i - 1].time + pacing.length(i - 1)
        and pictures[i].updates - pictures[i - 1].updates == steps_in(pacing, i - 1)
    }
    and every later in 0..pictures.size {
      every earlier in 0..later { pictures[earlier].time < pictures[later].time }
    }
}

// Runs steps until there have been this many in all, or she's down.
fn step_until_down(edit states: List<State>, jump: Jump, scene: Scene, check: Check, steps: Int) {
  proved require scene == jump.scene() and is_in_flight(states, jump) and states.size <= steps + 1
  proved require is_flagged_truly(states, scene, check)
    and is_stepped(states, scene, stepping.step, check)
  claim is_in_flight(states, jump) and is_flagged_truly(states, scene, check)
  claim is_stepped(states, scene, stepping.step, check)
  claim old states.size <= states.size <= steps + 1 and states[..old states.size] == old states
  claim states.size == steps + 1 or is_down(jump, scene, states[states.size - 1])

  while states.size <= steps and not is_down(jump, scene, states[states.size - 1]) {
    invariant is_in_flight(states, jump) and is_flagged_truly(states, scene, check)
    invariant is_stepped(states, scene, stepping.step, check)

    states.push(scene.update(states[states.size - 1], stepping.step, check))
  }
}

// A flight always comes to a verdict.
pub proof fn never_still_in_the_air(jump: Jump, cures: [Cure], pacing: Pacing) {
  claim if fly(jump, cures, pacing) returns flight {
    if jump.outcome(flight.run) returns said { said != :unfinished }
  }
}

// With fixed steps, every try at every rate has the same states from first to last, however much
// time is dropped, and with blending or without.
pub proof fn same_states_in_every_try(
  jump: Jump,
  cures: (List<Cure>, List<Cure>),
  pacings: (Pacing, Pacing),
) {
  require cures.0.has(:fixed_steps) and cures.1.has(:fixed_steps)
  require cures.0.has(:sweeping) == cures.1.has(:sweeping)

  claim if fly(jump, cures.0, pacings.0) returns one {
    if fly(jump, cures.1, pacings.1) returns other { one.run.states == other.run.states }
  }

  if fly(jump, cures.0, pacings.0) returns one {
    if fly(jump, cures.1, pacings.1) returns other {
      game_loop.steps_agree(
        one.run.states,
        other.run.states,
        jump.scene(),
        stepping.step,
        check_under(cures.0),
      )
    }
  }
}

// Between any two of a flight's states, her climb falls by what gravity gives, to within 1 mm/s.
// The first state counts as having the jump's speed.
pub proof fn climb_follows_gravity(jump: Jump, cures: [Cure], pacing: Pacing, from: Int, to: Int) {
  require jump.gravity > 0 and jump.scene().is_standing(jump.scene().start)

  claim if fly(jump, cures, pacing) returns flight {
    if is_free_flight(flight.run.states, jump, from, to) {
      (one, other) = (flight.run.states[from], flight.run.states[to])
      fall = (if from == 0 { jump.jump_speed } else { one.climb }) - other.climb
      (fall * speed_per_tick - jump.gravity * (other.time - one.time)).abs() < speed_per_tick
    }
  }

  if fly(jump, cures, pacing) returns flight {
    if is_free_flight(flight.run.states, jump, from, to) {
      losses_add_up(flight.run.states, jump, from, to)
    }
  }
}

// She left the floor, and didn't hit her head between these two states.
spec fn is_free_flight(states: [State], jump: Jump, from: Int, to: Int) -> Bool {
  0 <= from < to < states.size
    and states[1].climb > 0
    and every n in from..to { not jump.scene().is_under_ceiling(states[n].at) }
}

proof fn losses_add_up(states: [State], jump: Jump, from: Int, to: Int) {
  require is_in_flight(states, jump) and is_free_flight(states, jump, from, to)
  require jump.scene().is_standing(jump.scene().start)
  claim (if from == 0 { jump.jump_speed } else { states[from].climb }) - states[to].climb
    == jump.gravity * states[to].time / speed_per_tick
      - jump.gravity * states[from].time / speed_per_tick

  if from < to - 1 { losses_add_up(states, jump, from, to - 1) }
}
