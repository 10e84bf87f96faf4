// Figure 3 sends a dash at a thin wall.
import ../parts/figure { Figure }
import ../parts/lanes { Lanes }
import ../parts/playback { Transport, playback }
import ../parts/results { Result, Results }
import ../parts/slider { RateSlider, Slider }
import ../parts/words { Tone }
import ../rules/dash { Dash }
import ../rules/game_loop { Run }
import ../rules/machines { Machine, Trial }
import ../rules/units { meter }

pub view Wall() {
  var setup = Dash {}
  var laptop_rate: Int = Machine.laptop.rate

  live clock = playback(dash.duration, 6)
  live scene = @setup.scene()
  live trials = machines.plain_trials(@scene, dash.duration, laptop_rate: @laptop_rate)

  <Figure
    id="wall"
    number={3}
    title="A dash at a thin wall"
    hint="A ring marks a move that went through."
    clock={@clock}
  >
    <Lanes label="Four dashes at a wall" scene={@scene} trials={@trials} time={@clock.now}/>
    <Transport clock={@clock}/>
    <Results trials={@trials} describe={trial => describe(trial, @setup)}/>
    <div class="controls">
      <Slider label="Dash speed" unit=" m/s" least={10} most={30} number={edit @setup.speed}/>
      <Slider label="Wall thickness" unit=" cm" least={5} most={80} number={edit @setup.thickness}/>
      <Slider
        label="Distance to the wall"
        unit=" cm"
        least={200}
        most={550}
        number={edit @setup.distance}
      />
    </div>
    <RateSlider
      rate={edit @laptop_rate}
      tone_at={rate => tone_of(machines.plain_run(@scene, dash.duration, rate))}
      legend="Red rates go through. Below {@setup.safe_rate()} fps, this wall holds only by luck."
    />
  </Figure>
}

fn tone_of(run: Run) -> Tone {
  if run.skip_count() > 0 { :bad } else { :good }
}

fn describe(trial: Trial, setup: Dash) -> Result {
  detail = "Moves {words.centimeters(setup.speed * meter / trial.rate)} a frame"
  if trial.run.skip_count() > 0 {
    return Result { verdict: "Goes through", tone: :bad, detail }
  }

  if trial.rate < setup.safe_rate() {
    return Result { verdict: "Stopped, by luck", tone: :warn, detail }
  }

  Result { verdict: "Stopped", tone: :good, detail }
}
