// A jump that's played until Pip is down, however many frames that takes.
import ./cures { Cure, check_under, stepping }
import ./game_loop { Picture, Run, is_flagged_truly, is_placed, is_stepped, picture_of }
import ./jump as jumps { Jump }
import ./ledger { Ledger, steps_between }
import ./pacing { Pacing }
import ./physics { Check, Scene, State }
import ./units { Time, speed_per_tick }

part flight_loops, flight_gravity

// The pictures go by the player's clock. `dropped` is the time that the player waited and the game
// will never simulate, whether the cap cut it off or the limit on steps did.
pub data Flight { run: Run, dropped: Time }

pub fn Flight.frame_count(self) -> Int { @run.pictures.size - 1 }
pub fn Flight.duration(self) -> Time { @run.pictures[@frame_count()].time }

// Whether the update left her standing, or took her through the floor.
fn is_down(jump: Jump, scene: Scene, state: State) -> Bool {
  state.time > 0
    and (scene.is_standing(state.at) or state.skips.any(skip => skip.solid == jump.floor))
}

// She started the jump, has been under its gravity since, and wasn't down before the last of these
// states.
spec fn is_in_flight(states: [State], jump: Jump) -> Bool {
  states.size >= 1
    and states[0] == jump.scene().first_state()
    and every n in 0..states.size - 1 { not is_down(jump, jump.scene(), states[n]) }
    and every n in 1..states.size {
      states[n].time > 0 and jump.scene().is_pulled(states[n - 1], states[n])
    }
}

// The last update leaves her down, and no earlier one does.
spec fn ends_when_down(states: [State], jump: Jump) -> Bool {
  is_in_flight(states, jump) and is_down(jump, jump.scene(), states[states.size - 1])
}

// There's a picture at each of the pacing's boundaries, and the last has her where she came down.
spec fn is_paced_by(run: Run, pacing: Pacing) -> Bool {
  last = run.pictures[run.pictures.size - 1]
  run.pictures.size >= 2
    and last.updates == run.states.size - 1
    and last.at == run.states[run.states.size - 1].at
    and every frame in 0..run.pictures.size - 1 {
      run.pictures[frame + 1].time == run.pictures[frame].time + pacing.length(frame)
    }
}

// Each frame has one update, as long as that frame is under the cap, and a picture of it.
spec fn follows_pacing(run: Run, scene: Scene, pacing: Pacing, check: Check) -> Bool {
  run.states.size == run.pictures.size
    and run.states[0] == scene.first_state()
    and every frame in 0..run.states.size - 1 {
      run.states[frame + 1] == scene.update(run.states[frame], pacing.capped(frame), check)
        and run.states[frame + 1].time == run.states[frame].time + pacing.capped(frame)
    }
    and every i, picture in run.pictures { picture.updates == i and picture.at == run.states[i].at }
}

// The steps that are due in a frame, by the game's clock.
spec fn steps_in(pacing: Pacing, frame: Int) -> Int {
  steps_between(stepping, pacing.game_time(frame), pacing.game_time(frame + 1))
}

// The steps that count as simulated. The last frame's all count, though they stop once she's down.
spec fn steps_counted(run: Run, pacing: Pacing) -> Int {
  last_frame = run.pictures.size - 2
  run.pictures[last_frame].updates + steps_in(pacing, last_frame)
}

// Each frame runs the steps that are due, but the last stops at the one that leaves her down. The
// earlier pictures are blended by the game's clock, and not the player's.
spec fn runs_due_steps(run: Run, pacing: Pacing, is_blended: Bool) -> Bool {
  count = run.pictures.size - 1
  run.pictures[count - 1].updates < run.pictures[count].updates <= steps_counted(run, pacing)
    and run.pictures[0].updates == 0
    and every i in 1..count {
      run.pictures[i].updates - run.pictures[i - 1].updates == steps_in(pacing, i - 1)
    }
    and every i in 0..count {
      is_placed(run.pictures[i], pacing.game_time(i), run.states, stepping.step, is_blended)
    }
}

// All that the player waited is simulated, carried over or dropped. The game uses no more than the
// cap gave it, and without fixed steps it simulates all of that.
spec fn accounts_for_time(flight: Flight, pacing: Pacing, has_steps: Bool) -> Bool {
  given = pacing.game_time(flight.frame_count())
  (simulated, carried) = if has_steps {
    (steps_counted(flight.run, pacing) * stepping.step, given % stepping.step)
  } else {
    (flight.run.states[flight.run.states.size - 1].time, 0)
  }

  flight.duration() == simulated + carried + flight.dropped
    and simulated + carried <= given <= flight.duration()
    and (has_steps or simulated == given)
}

// Nobody is shown a move that their engine's cap would have prevented. An update is as long as the
// player's wait or the cap, whichever is less, and no frame runs more steps than the cap can hold.
pub spec fn keeps_to_cap(flight: Flight, cures: [Cure], cap: Time) -> Bool {
  (states, pictures) = (flight.run.states, flight.run.pictures)
  every frame in 0..flight.frame_count() {
    (before, after) = (pictures[frame], pictures[frame + 1])
    if cures.has(:fixed_steps) {
      after.updates - before.updates <= cap.ceil_div(stepping.step)
    } else {
      states[frame + 1].time - states[frame].time == min(after.time - before.time, cap)
    }
  }
}

pub fn fly(jump: Jump, cures: [Cure], pacing: Pacing) -> Flight {
  spec check = check_under(cures)
  claim ends_when_down(result.run.states, jump) and is_paced_by(result.run, pacing)
  claim is_flagged_truly(result.run.states, jump.scene(), check)
  claim accounts_for_time(result, pacing, cures.has(:fixed_steps))
  claim keeps_to_cap(result, cures, pacing.cap)

  // Each cure is in force if it was chosen, and not otherwise.
  claim if cures.has(:fixed_steps) {
    is_stepped(result.run.states, jump.scene(), stepping.step, check)
      and runs_due_steps(result.run, pacing, cures.has(:blending))
  } else {
    follows_pacing(result.run, jump.scene(), pacing, check)
  }

  chosen: Check = if cures.has(:sweeping) { :swept } else { :end_point }
  if cures.has(:fixed_steps) { return fly_fixed(jump, pacing, chosen, cures.has(:blending)) }
  fly_per_frame(jump, pacing, chosen)
}

// A flight always comes to a verdict.
pub proof fn never_still_in_the_air(jump: Jump, cures: [Cure], pacing: Pacing) {
  claim if fly(jump, cures, pacing) returns flight {
    if jump.outcome(flight.run) returns said { said != :unfinished }
  }
}

// With fixed steps, every try at every rate has the same states from first to last, however much
// time is dropped, and with blending or without.
pub proof fn same_states_in_every_try(
  jump: Jump,
  cures: (List<Cure>, List<Cure>),
  pacings: (Pacing, Pacing),
) {
  require cures.0.has(:fixed_steps) and cures.1.has(:fixed_steps)
  require cures.0.has(:sweeping) == cures.1.has(:sweeping)

  claim if fly(jump, cures.0, pacings.0) returns one {
    if fly(jump, cures.1, pacings.1) returns other { one.run.states == other.run.states }
  }

  if fly(jump, cures.0, pacings.0) returns one {
    if fly(jump, cures.1, pacings.1) returns other {
      game_loop.steps_agree(
        one.run.states,
        other.run.states,
        jump.scene(),
        stepping.step,
        check_under(cures.0),
      )
    }
  }
}
