// One scene on several machines, each in a lane of its own.
import ../rules/machines { Trial }
import ../rules/physics { Scene }
import ../rules/units { Time }
import ./scenery { Pip, SkipFlags, Solids, Trail }

const lane_height = 72

// Each lane shows `width` centimeters, and has `children` behind Pip.
pub view Lanes(
  label: Str,
  scene: Scene,
  trials: [Trial],
  time: Time,
  width: Int = 820,
  children: view(),
) {
  <svg
    class="drawing"
    viewBox="-90 0 {width} {trials.size * lane_height + 8}"
    role="img"
    aria-label={label}
  >
    for i, trial in trials {
      <g class="machine-{trial.machine.name}" transform="translate(0 {(i + 1) * lane_height - 8})">
        <Solids solids={scene.solids}/>
        children()
        <text x="-80" y="-12">"{trial.rate}"<tspan class="unit">" fps"</tspan></text>
        <Trail states={trial.run.states}/>
        <SkipFlags states={trial.run.states}/>
        <Pip scene={scene} run={trial.run} time={time}/>
      </g>
    }
  </svg>
}
