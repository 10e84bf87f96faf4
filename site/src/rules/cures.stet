// The three cures, and what happens to each problem under them. Nothing here says which cure is
// for which problem. That's found out by running the scenes.
import ./dash { Dash }
import ./frames { Frames }
import ./game_loop { Run }
import ./jump
import ./ledger { Stepping }
import ./machines { Machine, Trial }
import ./physics { Check, Scene }
import ./slide
import ./units { Length, Time, millisecond }

pub table Cure | label: Str {
  fixed_steps  | "Fixed steps"
  sweeping     | "Swept checks"
  blending     | "Blending"
}

pub const stepping = Stepping { step: 20 * millisecond, most_steps: 5 }

// Blending is between fixed steps, so it does nothing without them.
pub fn run_with(cures: [Cure], scene: Scene, frames: Frames) -> Run {
  check: Check = if cures.has(:sweeping) { :swept } else { :end_point }
  if not cures.has(:fixed_steps) { return game_loop.run_per_frame(scene, frames, check) }
  game_loop.run_fixed(scene, frames, check, stepping, is_blended: cures.has(:blending)).run
}

pub fn trials_with(cures: [Cure], scene: Scene, duration: Time) -> List<Trial> {
  Machine.all.map(machine => {
    run = run_with(cures, scene, Frames.steady(machine.rate, duration))
    Trial { machine, rate: machine.rate, run }
  })
}

pub table Problem | label: Str {
  jump            | "Jump height"
  friction        | "Friction"
  wall            | "Thin wall"
  judder          | "Smoothness"
}

pub fn Problem.scene(self) -> Scene {
  match self {
    :jump => jump.scene
    :friction => slide.scene(:per_update(slide.usual_friction))
    :wall => Dash {}.scene()
    :judder => Scene { ..jump.scene, solids: [dash.track], presses: [] }
  }
}

pub fn Problem.trials(self, cures: [Cure]) -> List<Trial> {
  trials_with(cures, @scene(), if self == :friction { slide.duration } else { jump.duration })
}

// How bad the problem is, where 0 means that it's gone. That's the difference between machines for
// the jump and the slide, the machines that skip the wall, and the desk's frames that stand still.
pub fn Problem.size(self, trials: [Trial]) -> Int {
  match self {
    :jump => spread(trials.map(trial => jump.peak(trial.run)))
    :friction => spread(trials.map(trial => slide.distance(trial.run)))
    :wall => trials.count(trial => trial.run.skip_count() > 0)
    :judder => drawn_moves(trials[Int(Machine.desk)].run).count(move => move == 0)
  }
}

fn spread(lengths: [Length]) -> Length {
  sorted = lengths.sorted()
  sorted[sorted.size - 1] - sorted[0]
}

// Blending waits a step before it starts, so the frames that begin within that step don't count.
pub const frames_to_warm_up = 2

// How far each of the later frames moves the picture.
pub fn drawn_moves(run: Run) -> List<Length> {
  pictures = run.pictures[frames_to_warm_up..]
  List.filled_by(pictures.size - 1, i => pictures[i + 1].at.x - pictures[i].at.x)
}

pub type Status = broken | side_effect | cured(by: Cure) | fine

fn Problem.is_present(self, cures: [Cure]) -> Bool { @size(@trials(cures)) > 0 }

// A cure gets the credit only if the problem comes back without it.
pub fn Problem.status(self, cures: [Cure]) -> Status {
  if @is_present(cures) {
    return if @is_present([]) { :broken } else { :side_effect }
  }

  needed = cures.first_where(cure => @is_present(cures.filter(other => other != cure)))
  :cured(needed else return :fine)
}
