// The four machines that every figure compares.
import ./frames { Frames, Rate }
import ./game_loop { Run, follows_frames, is_flagged_truly, shows_each_update }
import ./physics { Scene }
import ./units { Time }

pub table Machine | label: Str        | rate: Rate {
  gaming          | "Gaming PC"       | 144
  desk            | "Designer’s desk" | 60
  handheld        | "Handheld"        | 30
  laptop          | "Tired laptop"    | 15
}

// The rates that the reader can give the laptop.
pub const slowest_rate = 10
pub const fastest_rate = 144

// How a scene went on one machine.
pub data Trial { key machine: Machine, rate: Rate, run: Run }

spec fn is_plain(run: Run, scene: Scene, frames: Frames) -> Bool {
  follows_frames(run.states, scene, frames, :end_point)
    and is_flagged_truly(run.states, scene, :end_point)
    and shows_each_update(run, frames)
}

// Runs a scene on every machine, with one update a frame and no cures.
pub fn plain_trials(
  scene: Scene,
  duration: Time,
  laptop_rate: Rate = Machine.laptop.rate,
) -> List<Trial> {
  claim result.size == Machine.all.size
  claim every i, trial in result {
    trial.machine == Machine.all[i]
      and trial.rate == (if trial.machine == :laptop { laptop_rate } else { trial.machine.rate })
      and is_plain(trial.run, scene, Frames.steady(trial.rate, duration))
  }

  Machine.all.map(machine => {
    rate = if machine == :laptop { laptop_rate } else { machine.rate }
    Trial { machine, rate, run: plain_run(scene, duration, rate) }
  })
}

pub fn plain_run(scene: Scene, duration: Time, rate: Rate) -> Run {
  claim is_plain(result, scene, Frames.steady(rate, duration))

  game_loop.run_per_frame(scene, Frames.steady(rate, duration), :end_point)
}
