// Figure 1 runs the same jump on four machines.
import ../parts/figure { Figure }
import ../parts/playback { Transport, playback }
import ../parts/results { Result, Results }
import ../parts/slider { RateSlider }
import ../parts/words { Tone, tone_of }
import ../rules/essay
import ../rules/frames { Rate }
import ../rules/machines { Machine, Trial }
import ./jump_scene { Jumps }

pub view Rates() {
  var laptop_rate: Int = Machine.laptop.rate

  live clock = playback(essay.jump_duration, 4)
  live trials =
    machines.plain_trials(essay.jump.scene(), essay.jump_duration, laptop_rate: @laptop_rate)

  <Figure
    id="rates"
    number={1}
    title="One jump, four machines"
    hint="Each dot is a frame."
    clock={@clock}
  >
    <Jumps trials={@trials} time={@clock.now}/>
    <Transport clock={@clock}/>
    <Results trials={@trials} describe={describe}/>
    <RateSlider
      rate={edit @laptop_rate}
      tone_at={tone_at}
      legend="Green rates land, amber ones miss, and red ones go through something solid."
    />
  </Figure>
}

fn tone_at(rate: Rate) -> Tone {
  run = machines.plain_run(essay.jump.scene(), essay.jump_duration, rate)
  tone_of(essay.jump.outcome(run))
}

fn describe(trial: Trial) -> Result {
  outcome = essay.jump.outcome(trial.run)
  shortfall = words.centimeters(essay.jump.true_peak() - trial.run.peak())
  Result { verdict: outcome.label, tone: tone_of(outcome), detail: "Peaks {shortfall} too low" }
}
