// Figure 4 shows friction that depends on how fast the machine is.
import ../parts/figure { Figure }
import ../parts/lanes { Lanes }
import ../parts/playback { Transport, playback }
import ../parts/results { Result, Results }
import ../parts/scenery { Goal }
import ../parts/slider { Slider }
import ../parts/words
import ../rules/game_loop { Run }
import ../rules/machines { Machine, Trial }
import ../rules/physics { Friction, Percent }
import ../rules/slide
import ../rules/units { Length, Speed, Time, meter_per_second, millisecond, second }

pub view Sliding() {
  var is_scaled = false
  var share: Int = slide.usual_friction

  live clock = playback(slide.duration, 2)
  live friction = if @is_scaled {
    Friction.by_time(Percent(@share))
  } else {
    Friction.per_update(Percent(@share))
  }

  live scene = slide.scene(@friction)
  live trials = machines.plain_trials(@scene, slide.duration)
  live intended = slide.distance(@trials[Int(Machine.desk)].run)

  <Figure
    id="friction"
    number={4}
    title="A slide to a stop"
    hint="The flag is where the designer saw her stop."
    clock={@clock}
  >
    <div class="pictures">
      <Lanes label="Four slides" scene={@scene} trials={@trials} time={@clock.now} width={700}>
        <Goal x={@intended}/>
      </Lanes>
      <SpeedChart trials={@trials} time={@clock.now}/>
    </div>
    <Transport clock={@clock}/>
    <Results trials={@trials} describe={trial => describe(trial, @intended)}/>
    <div class="controls">
      <div class="segmented" role="group" aria-label="How friction is applied">
        <button aria-pressed={not @is_scaled} on.click={@is_scaled = false}>"Once a frame"</button>
        <button aria-pressed={@is_scaled} on.click={@is_scaled = true}>
          "Scaled by frame length"
        </button>
      </div>
      <Slider
        label="Speed lost in a 60 fps frame"
        unit="%"
        least={slide.usual_friction}
        most={30}
        number={edit @share}
      />
    </div>
  </Figure>
}

fn describe(trial: Trial, intended: Length) -> Result {
  distance = slide.distance(trial.run)
  verdict = "Slides {words.meters(distance)}"
  if distance == intended {
    return Result { verdict, tone: :good, detail: "As designed" }
  }

  percent = (100 * distance + intended / 2) / intended
  tone: words.Tone = if 75 <= percent <= 125 { :warn } else { :bad }
  Result { verdict, tone, detail: "{percent}% of the design" }
}

// The chart has the first second, and its origin is at the bottom left.
const chart_width = 200.0
const chart_height = 225.0

fn chart_x(time: Time) -> F64 { chart_width * F64(time) / F64(second) }
fn chart_y(speed: Speed) -> F64 { -chart_height * F64(speed) / F64(slide.first_speed) }

fn speed_line(run: Run) -> Text {
  shown = run.states.filter(state => state.time <= second)
  shown.map(state => "{chart_x(state.time)},{chart_y(state.speed)}").join(" ")
}

view SpeedChart(trials: [Trial], time: Time) {
  <svg
    class="drawing chart"
    viewBox="-30 -265 250 296"
    role="img"
    aria-label="Speed over the first second"
  >
    <text x="-22" y="-244">"Speed, in m/s"</text>
    for speed in 0..=15 by 5 {
      y = chart_y(speed * meter_per_second)
      <line class="grid" x2={chart_width} y1={y} y2={y}/>
      <text x="-8" y={y + 4.0} text-anchor="end">{speed}</text>
    }
    for tick in 0..=second by 500 * millisecond {
      <text x={chart_x(tick)} y="18" text-anchor="middle">"{F64(tick) / F64(second)} s"</text>
    }
    if time < second {
      <line class="grid" x1={chart_x(time)} x2={chart_x(time)} y2={-chart_height}/>
    }
    for trial in trials {
      <polyline class="speed machine-{trial.machine.name}" points={speed_line(trial.run)}/>
    }
  </svg>
}
