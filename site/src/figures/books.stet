// Figure 6 has the stutter again, with every cure on, and shows where its time goes.
import ../parts/figure { Figure }
import ../parts/frame_strip { FrameStrip, share }
import ../parts/playback { Transport, playback }
import ../parts/slider { Slider }
import ../parts/words { milliseconds, tone_of }
import ../rules/essay
import ../rules/frames { Frames }
import ../rules/game_loop { FixedRun }
import ../rules/ledger { Ledger }
import ../rules/setup { Setup }
import ../rules/units { Time }
import ./jump_scene { JumpOverFrames }

// The next figure uses the reader's choices too.
pub view Books(edit setup: Setup) {
  live clock = playback(essay.jump_duration, 4)
  live fixed = @setup.run_on(@setup.frames)
  live outcome = essay.jump.outcome(@fixed.run)
  live so_far = @fixed.ledger_at(@clock.now)

  <Figure
    id="books"
    number={6}
    title="Now try to break it"
    hint="All three cures are on. Each dot is a step."
    clock={@clock}
  >
    <JumpOverFrames frames={@setup.frames} run={@fixed.run} time={@clock.now}/>
    <FrameStrip frames={edit @setup.frames}>
      <Steps fixed={@fixed} frames={@setup.frames} so_far={@so_far}/>
    </FrameStrip>
    <Transport clock={@clock}/>
    <Sum ledger={@so_far}/>
    <p class="story">
      {longest_frame_story(@fixed, @setup.frames)} " "
      <span class="verdict tone-{tone_of(@outcome).name}">"{@outcome.label}."</span>
    </p>
    <div class="controls">
      <Slider label="Length of a step" unit=" ms" least={5} most={50} number={edit @setup.step_ms}/>
      <Slider
        label="Most steps in a frame"
        unit=""
        least={1}
        most={20}
        number={edit @setup.most_steps}
      />
      <button class="small" disabled={@setup == Setup {}} on.click={@setup = Setup {}}>
        "Reset"
      </button>
    </div>
  </Figure>
}

// The elapsed time again, under the frames, but cut into steps.
view Steps(fixed: FixedRun, frames: Frames, so_far: Ledger) {
  live fates = fixed.fates()
  live width = share(so_far.stepping.step, frames)
  live settled: Time = so_far.elapsed - so_far.carried

  <div class="steps" aria-hidden="true">
    for i, fate in @fates key i { <i class={fate.name} style.width="{@width}%"></i> }
    <i class="to-come" style.left="{share(@settled, frames)}%"></i>
    <i
      class="carried"
      style.left="{share(@settled, frames)}%"
      style.width="{share(so_far.carried, frames)}%"
    ></i>
  </div>
}

view Sum(ledger: Ledger) {
  <dl class="sum">
    <div><dt>"Elapsed"</dt><dd>{milliseconds(ledger.elapsed)}</dd></div>
    <div>
      <dt><i class="simulated"></i>"Simulated"</dt><dd>{milliseconds(ledger.simulated())}</dd>
    </div>
    <div><dt><i class="carried"></i>"Carried over"</dt><dd>{milliseconds(ledger.carried)}</dd></div>
    <div><dt><i class="dropped"></i>"Dropped"</dt><dd>{milliseconds(ledger.dropped)}</dd></div>
  </dl>
}

fn longest_frame_story(fixed: FixedRun, frames: Frames) -> Text {
  frame = frames.longest()
  (before, after) = (fixed.ledgers[frame], fixed.ledgers[frame + 1])
  steps = (after.steps - before.steps).with_noun("step", "steps")
  "The longest frame takes {milliseconds(frames.length(frame))}, and is handed {milliseconds(before.carried)}."
    + " It runs {steps}, drops {milliseconds(after.dropped - before.dropped)}"
    + " and carries {milliseconds(after.carried)} over."
}
