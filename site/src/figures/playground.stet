// Figure 8 lets the reader play a level on all four machines at once, and then replay their presses
// under any cures.
import ../parts/cure_switches { CureSwitches }
import ../parts/figure { Figure }
import ../parts/playback { Transport, playback }
import ../parts/results { Result, Results }
import ../parts/words
import ../rules/course { Ending }
import ../rules/cures { Cure }
import ../rules/units { Time }
import ./level { Level }

table Mode  | hint: Str {
  watching  | "This is a replay of the designer’s run."
  playing   | "Press Space, or tap the level, to jump."
  replaying | "This is a replay of your run. Now try the switches."
}

pub view Playground() {
  var mode = Mode.watching
  var presses: List<Time> = course.designers_presses
  var chosen: List<Cure> = []

  live is_playing = @mode == :playing
  live scene = course.scene(@presses)
  live trials = cures.trials_with(@chosen, @scene, course.time_limit)
  live endings = @trials.map(trial => course.ending(trial.run))
  live end = @endings.map(ending => ending.time).max() else course.time_limit
  live clock = playback(@end, 3, starts_slow: false)

  fn start() {
    @presses = []
    @mode = :playing
    @clock.restart()
    Window.focus("jump")
  }

  fn jump() {
    if @is_playing { @presses.push(@clock.now) }
  }

  // A click comes only when a key or a button is let go, which is too late for a jump.
  fn press_key(event: KeyEvent) {
    if event.key is not " " | "Enter" | "ArrowUp" { return }
    event.prevent_default()
    if not event.repeat { jump() }
  }

  task finish {
    run while @is_playing

    await until @clock.now >= @end
    @mode = :replaying
  }

  <Figure
    id="playground"
    number={8}
    title="One button, four machines"
    hint={@mode.hint}
    clock={@clock}
  >
    <div
      class="level"
      class.playing={@is_playing}
      on.pointerdown={jump()}
      on.mousedown={if @is_playing { event.prevent_default() }}
    >
      <Level scene={@scene} trials={@trials} time={@clock.now} has_trails={not @is_playing}/>
    </div>
    <div inert={@is_playing} class.waiting={@is_playing}><Transport clock={@clock}/></div>
    <div class="buttons">
      <button class.primary={not @is_playing} on.click={start()}>
        if @is_playing { "Start over" } else { "Play it yourself" }
      </button>
      // This keeps the focus when a run ends, so that one press too many does no harm.
      <button
        id="jump"
        class.primary={@is_playing}
        aria-disabled={not @is_playing}
        on.pointerdown={jump()}
        on.keydown={press_key(event)}
        on.click={if event.click_count == 0 { jump() }}
      >
        "Jump"
      </button>
      <div class="end" inert={@is_playing} class.waiting={@is_playing}>
        <CureSwitches chosen={edit @chosen}/>
      </div>
    </div>
    <Results
      trials={@trials}
      describe={
        trial => describe(@endings[Int(trial.machine)], if @is_playing { @clock.now } else { @end })
      }
    />
  </Figure>
}

fn describe(ending: Ending, now: Time) -> Result {
  if now < ending.time {
    return Result { verdict: "Running…", tone: :good, detail: "–" }
  }

  solids = if ending.skips == 0 { "nothing" } else { ending.skips.with_noun("solid", "solids") }
  detail = "Went through {solids}"
  match ending.outcome {
    :finished => Result { verdict: "Reaches the flag", tone: :good, detail }
    :fell => Result { verdict: "Falls at {words.meters(ending.at.x)}", tone: :bad, detail }
    :out_of_time => Result { verdict: "Runs out of time", tone: :warn, detail }
  }
}
