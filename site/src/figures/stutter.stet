// Figure 2 lets the reader stretch a frame, and dares them to break the jump in three ways.
import icons { Icon }
import ../parts/figure { Figure }
import ../parts/frame_strip { FrameStrip }
import ../parts/playback { Transport, playback }
import ../parts/readout { Readout, Readouts }
import ../parts/words { tone_of }
import ../rules/essay
import ../rules/frames { Frames }
import ../rules/game_loop
import ../rules/jump { Outcome }
import ./jump_scene { JumpOverFrames }

table Dare | goals: List<Outcome> | label: Str             | from_ms: Int | to_ms: Int {
  miss     | [:missed, :grounded] | "miss the ledge"       | 200          | 350
  ledge    | [:through_ledge]     | "go through the ledge" | 600          | 750
  floor    | [:through_floor]     | "go through the floor" | 400          | 770
}

const first_frames = essay.stutter(200, 260)

pub view Stutter() {
  var frames: Frames = first_frames
  var found = Set<Outcome>()

  live clock = playback(essay.jump_duration, 4)
  live run = game_loop.run_per_frame(essay.jump.scene(), @frames, :end_point)
  live outcome = essay.jump.outcome(@run)

  <Figure
    id="stutter"
    number={2}
    title="Make a stutter"
    hint="Drag the white handle to the right."
    clock={@clock}
  >
    <JumpOverFrames frames={@frames} run={@run} time={@clock.now}/>
    <FrameStrip frames={edit @frames} on.settle={_ = @found.add(@outcome)}/>
    <Transport clock={@clock}/>
    <Readouts>
      <Readout label="Pip" text={@outcome.label} tone={tone_of(@outcome)}/>
      <Readout label="Longest frame" text={words.milliseconds(@frames.length(@frames.longest()))}/>
      <Readout label="Frame counter says" text="{@frames.average_rate()} fps"/>
      <Readout
        label="Peaks too low by"
        text={words.centimeters(essay.jump.true_peak() - @run.peak())}
      />
    </Readouts>
    // This comes and goes during a drag, so it has to be below the strip.
    if @outcome == :grounded {
      <p class="reason">
        "The first frame was so long that its gravity used up her whole jump before she moved."
      </p>
    }
    <div class="dares">
      <span>"Can you make her…"</span>
      for dare in Dare.all {
        is_done = dare.goals.any(goal => @found.has(goal))
        <span class="dare" class.done={is_done}>
          <Icon name={if is_done { icons.circle_check } else { icons.circle }}/>
          <span>{dare.label}</span>
          if is_done { <span class="sr-only">" (done)"</span> }
          <button
            class="link"
            aria-label="Show me how to {dare.label}"
            on.click={@frames = essay.stutter(dare.from_ms, dare.to_ms)}
          >
            "show me"
          </button>
        </span>
      }
      <button class="small" disabled={@frames == first_frames} on.click={@frames = first_frames}>
        "Reset"
      </button>
    </div>
  </Figure>
}
