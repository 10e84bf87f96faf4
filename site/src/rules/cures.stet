// The three cures, and what happens to each problem under them. Nothing here says which cure is
// for which problem. That's found out by running the scenes.
import ./dash { Dash }
import ./essay
import ./frames { Frames }
import ./game_loop {
  Run, follows_frames, is_flagged_truly, is_paced, is_placed, is_stepped, shows_each_update,
}
import ./ledger { Stepping }
import ./machines { Machine, Trial }
import ./physics { Check, Scene }
import ./slide
import ./units { Length, Time, millisecond }

pub table Cure | label: Str {
  fixed_steps  | "Fixed steps"
  sweeping     | "Swept checks"
  blending     | "Blending"
}

pub const stepping = Stepping { step: 20 * millisecond, most_steps: 5 }

pub spec fn check_under(cures: [Cure]) -> Check {
  if cures.has(:sweeping) { :swept } else { :end_point }
}

// Each cure is in force if it was chosen, and not otherwise.
spec fn obeys(run: Run, cures: [Cure], scene: Scene, frames: Frames) -> Bool {
  check = check_under(cures)
  if not is_flagged_truly(run.states, scene, check) { return false }
  if not cures.has(:fixed_steps) {
    return follows_frames(run.states, scene, frames, check) and shows_each_update(run, frames)
  }

  is_stepped(run.states, scene, stepping.step, check)
    and is_paced(run, frames, stepping)
    and run.pictures.all(
      picture => is_placed(picture, picture.time, run.states, stepping.step, cures.has(:blending))
    )
}

// Blending is between fixed steps, so it does nothing without them.
pub fn run_with(cures: [Cure], scene: Scene, frames: Frames) -> Run {
  claim obeys(result, cures, scene, frames)
  claim if cures.has(:fixed_steps) and game_loop.keeps_up(frames, stepping) {
    result.states.size == frames.duration() / stepping.step + 1
  }

  check: Check = if cures.has(:sweeping) { :swept } else { :end_point }
  if not cures.has(:fixed_steps) { return game_loop.run_per_frame(scene, frames, check) }
  game_loop.run_fixed(scene, frames, check, stepping, is_blended: cures.has(:blending)).run
}

pub fn trials_with(cures: [Cure], scene: Scene, duration: Time) -> List<Trial> {
  claim result.size == Machine.all.size
  claim every i, trial in result {
    trial.machine == Machine.all[i]
      and trial.rate == trial.machine.rate
      and obeys(trial.run, cures, scene, Frames.steady(trial.rate, duration))
  }

  // With fixed steps, no machine plays a different game from another, or less of it.
  claim if cures.has(:fixed_steps) {
    every trial in result { trial.run.states == result[0].run.states }
  }

  // With swept checks, no machine goes through anything.
  claim if cures.has(:sweeping) and scene.is_clear(scene.start) {
    every trial in result { trial.run.states.all(state => state.skips.is_empty()) }
  }

  trials = Machine.all.map(machine => trial_with(cures, scene, duration, machine))
  if cures.has(:fixed_steps) {
    prove every trial in trials { trial.run.states == trials[0].run.states } by {
      game_loop.steps_agree(
        trial.run.states,
        trials[0].run.states,
        scene,
        stepping.step,
        check_under(cures),
      )
    }
  }

  trials
}

fn trial_with(cures: [Cure], scene: Scene, duration: Time, machine: Machine) -> Trial {
  claim result.machine == machine and result.rate == machine.rate
  claim obeys(result.run, cures, scene, Frames.steady(machine.rate, duration))

  // Even the laptop keeps up.
  claim if cures.has(:fixed_steps) { result.run.states.size == duration / stepping.step + 1 }

  run = run_with(cures, scene, Frames.steady(machine.rate, duration))
  Trial { machine, rate: machine.rate, run }
}

pub table Problem | label: Str {
  jump            | "Jump height"
  friction        | "Friction"
  wall            | "Thin wall"
  judder          | "Smoothness"
}

pub fn Problem.scene(self) -> Scene {
  claim result.keeps_pip_out_of_solids()

  match self {
    :jump => essay.jump.scene()
    :friction => slide.scene(:per_update(slide.usual_friction))
    :wall => Dash {}.scene()
    :judder => Scene { ..essay.jump.scene(), solids: [dash.track], presses: [] }
  }
}

pub fn Problem.trials(self, cures: [Cure]) -> List<Trial> {
  spec duration = if self == :friction { slide.duration } else { essay.jump_duration }
  claim result.size == Machine.all.size
  claim every trial in result {
    obeys(trial.run, cures, @scene(), Frames.steady(trial.rate, duration))
  }

  claim if cures.has(:fixed_steps) {
    every trial in result { trial.run.states == result[0].run.states }
  }

  trials_with(cures, @scene(), if self == :friction { slide.duration } else { essay.jump_duration })
}

// How bad the problem is, where 0 means that it's gone. That's the difference between machines for
// the jump and the slide, the machines that skip the wall, and the desk's frames that stand still.
pub fn Problem.size(self, trials: [Trial]) -> Int {
  match self {
    :jump => spread(trials.map(trial => trial.run.peak()))
    :friction => spread(trials.map(trial => slide.distance(trial.run)))
    :wall => trials.count(trial => trial.run.skip_count() > 0)
    :judder => drawn_moves(trials[Int(Machine.desk)].run).count(move => move == 0)
  }
}

fn spread(lengths: [Length]) -> Length {
  sorted = lengths.sorted()
  sorted[sorted.size - 1] - sorted[0]
}

// Blending waits a step before it starts, so the frames that begin within that step don't count.
pub const frames_to_warm_up = 2

// How far each of the later frames moves the picture.
pub fn drawn_moves(run: Run) -> List<Length> {
  pictures = run.pictures[frames_to_warm_up..]
  List.filled_by(pictures.size - 1, i => pictures[i + 1].at.x - pictures[i].at.x)
}

pub type Status = broken | side_effect | cured(by: Cure) | fine

fn Problem.is_present(self, cures: [Cure]) -> Bool { @size(@trials(cures)) > 0 }

// A cure gets the credit only if the problem comes back without it.
pub fn Problem.status(self, cures: [Cure]) -> Status {
  if @is_present(cures) {
    return if @is_present([]) { :broken } else { :side_effect }
  }

  needed = cures.first_where(cure => @is_present(cures.filter(other => other != cure)))
  :cured(needed else return :fine)
}
