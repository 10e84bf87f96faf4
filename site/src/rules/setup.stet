// The jump with every cure on, under the frames and the steps that the reader chooses.
import ./cures
import ./essay
import ./frames { Frames }
import ./game_loop { FixedRun, Run, is_flagged_truly, is_paced, is_placed, is_stepped }
import ./ledger { Stepping }
import ./machines { Machine }
import ./units { millisecond }

pub data Setup {
  frames: Frames = essay.stutter(200, 390),
  step_ms: Int = cures.stepping.step / millisecond,
  most_steps: Int = cures.stepping.most_steps,
}

// The run has the reader's steps and limit, and it's swept and blended.
spec fn Setup.is_obeyed(self, run: Run, frames: Frames) -> Bool {
  step = @step_ms * millisecond
  is_stepped(run.states, essay.jump.scene(), step, :swept)
    and is_flagged_truly(run.states, essay.jump.scene(), :swept)
    and is_paced(run, frames, Stepping { step, most_steps: @most_steps })
    and run.pictures.all(picture => is_placed(picture, picture.time, run.states, step, true))
}

pub fn Setup.run_on(self, frames: Frames) -> FixedRun {
  claim @is_obeyed(result.run, frames)
  claim every ledger in result.ledgers {
    ledger.stepping.step == @step_ms * millisecond and ledger.stepping.most_steps == @most_steps
  }

  // Whatever the reader chooses, Pip never goes through the ledge or the floor.
  claim every state in result.run.states { state.skips.is_empty() }

  stepping = Stepping { step: @step_ms * millisecond, most_steps: @most_steps }
  game_loop.run_fixed(essay.jump.scene(), frames, :swept, stepping, is_blended: true)
}

// The same jump on one of the four machines, in place of the reader's frames.
pub fn Setup.run_at(self, machine: Machine) -> Run {
  claim @is_obeyed(result, Frames.steady(machine.rate, essay.jump_duration))

  @run_on(Frames.steady(machine.rate, essay.jump_duration)).run
}

// After the same step, every machine has the state that the reader's own frames give.
pub proof fn same_state_on_every_machine(setup: Setup, machine: Machine) {
  claim if setup.run_on(setup.frames) returns own {
    if setup.run_at(machine) returns other {
      every n in 0..min(own.run.states.size, other.states.size) {
        own.run.states[n] == other.states[n]
      }
    }
  }
}
