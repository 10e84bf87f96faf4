// Figure 1 runs the same jump on four machines.
import ../parts/figure { Figure }
import ../parts/playback { Transport, playback }
import ../parts/results { Result, Results }
import ../parts/slider { RateSlider }
import ../parts/words
import ../rules/jump
import ../rules/machines { Machine, Trial }
import ./jump_scene { Jumps, tone_of }

pub view Rates() {
  var laptop_rate: Int = Machine.laptop.rate

  live clock = playback(jump.duration, 4)
  live trials = machines.plain_trials(jump.scene, jump.duration, laptop_rate: @laptop_rate)

  <Figure
    id="rates"
    number={1}
    title="One jump, four machines"
    hint="Each dot is a frame."
    clock={@clock}
  >
    <Jumps trials={@trials} time={@clock.now}/>
    <Transport clock={@clock}/>
    <Results trials={@trials} describe={describe}/>
    <RateSlider
      rate={edit @laptop_rate}
      tone_at={rate => tone_of(jump.outcome(machines.plain_run(jump.scene, jump.duration, rate)))}
      legend="Green rates land, amber ones miss, and red ones go through something solid."
    />
  </Figure>
}

fn describe(trial: Trial) -> Result {
  outcome = jump.outcome(trial.run)
  shortfall = words.centimeters(jump.true_peak - jump.peak(trial.run))
  Result { verdict: outcome.label, tone: tone_of(outcome), detail: "Peaks {shortfall} too low" }
}
