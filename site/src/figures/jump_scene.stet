// What the figures of the jump have in common.
import ../parts/frame_strip { drawing_margin, drawing_width, is_stutter }
import ../parts/scenery { Backdrop, Curve, Pip, SkipFlags, Solids, Trail, across, down }
import ../rules/essay
import ../rules/frames { Frames }
import ../rules/game_loop { Run }
import ../rules/machines { Trial }
import ../rules/units { Time }

// The left edge and the width of these drawings, in centimeters. They line up with a FrameStrip.
const left = -drawing_margin
const width = drawing_width

const scene = essay.jump.scene()
const true_curve = essay.jump.true_curve()

view JumpScenery() {
  <Backdrop left={left} right={left + width}/>
  <Solids solids={scene.solids}/>
  <Curve points={true_curve}/>
  <text x="325" y="-196">"the true curve"</text>
}

// The machines' jumps, one over another.
pub view Jumps(trials: [Trial], time: Time) {
  <svg
    class="drawing"
    viewBox="{left} -245 {width} 330"
    role="img"
    aria-label="Four jumps for a ledge, beside the true curve"
  >
    <JumpScenery/>
    for trial in trials {
      <g class="machine-{trial.machine.name}">
        <Trail states={trial.run.states}/><SkipFlags states={trial.run.states}/>
      </g>
    }
    for trial in trials {
      <g class="machine-{trial.machine.name}">
        <Pip scene={scene} run={trial.run} time={time}/>
      </g>
    }
  </svg>
}

const bottom = 80

// One machine's jump, with a thread from each frame boundary up to where Pip was drawn at it.
pub view JumpOverFrames(frames: Frames, run: Run, time: Time) {
  live threads = run.pictures.filter(picture => down(picture.at.y) < F64(bottom)).map(picture => {
    "M{under(picture.time)},{bottom}L{across(picture.at.x)},{down(picture.at.y)}"
  })

  <svg
    class="drawing machine-desk"
    viewBox="{left} -240 {width} {240 + bottom}"
    role="img"
    aria-label="The jump that these frames make"
  >
    <JumpScenery/>
    for i, length in frames.lengths() if is_stutter(length) key i {
      <rect
        class="stutter"
        x={under(frames.boundaries[i])}
        y="-240"
        width={under(length)}
        height={240 + bottom}
      />
    }
    <path class="threads" d={@threads.join("")}/>
    <Trail states={run.states}/>
    <SkipFlags states={run.states}/>
    <Pip scene={scene} run={run} time={time}/>
  </svg>
}

// The place in the drawing that's over this time on the strip of frames.
fn under(time: Time) -> F64 { across(essay.jump.run_speed * time) }
