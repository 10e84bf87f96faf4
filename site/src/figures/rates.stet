// Figure 1 runs the same jump on four machines.
import ../parts/figure { Figure }
import ../parts/playback { Transport, playback }
import ../parts/results { Result, Results }
import ../parts/scenery { Pip, SkipFlags, Trail }
import ../parts/slider { RateSlider }
import ../parts/words
import ../rules/jump
import ../rules/machines { Machine, Trial }
import ./jump_scene { JumpScenery, left, tone_of, width }

pub view Rates() {
  var laptop_rate: Int = Machine.laptop.rate

  live clock = playback(jump.duration, 4)
  live trials = machines.plain_trials(jump.scene, jump.duration, laptop_rate: @laptop_rate)

  <Figure
    id="rates"
    number={1}
    title="One jump, four machines"
    hint="Each dot is a frame."
    clock={@clock}
  >
    <svg
      class="drawing"
      viewBox="{left} -245 {width} 330"
      role="img"
      aria-label="Four jumps for a ledge, beside the true curve"
    >
      <JumpScenery/>
      for trial in @trials {
        <g class="machine-{trial.machine.name}">
          <Trail run={trial.run}/><SkipFlags run={trial.run}/>
        </g>
      }
      for trial in @trials {
        <g class="machine-{trial.machine.name}">
          <Pip scene={jump.scene} run={trial.run} time={@clock.now}/>
        </g>
      }
    </svg>
    <Transport clock={@clock}/>
    <Results trials={@trials} describe={describe}/>
    <RateSlider
      rate={edit @laptop_rate}
      tone_at={rate => tone_of(jump.outcome(machines.plain_run(jump.scene, jump.duration, rate)))}
      legend="Green rates land, amber ones miss, and red ones go through something solid."
    />
  </Figure>
}

fn describe(trial: Trial) -> Result {
  outcome = jump.outcome(trial.run)
  shortfall = words.centimeters(jump.true_peak - jump.peak(trial.run))
  Result { verdict: outcome.label, tone: tone_of(outcome), detail: "Peaks {shortfall} too low" }
}
