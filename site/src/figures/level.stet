// The pictures of the playable level.
import viewport
import ../parts/scenery { Backdrop, Pip, SkipFlags, Solids, Trail, across }
import ../rules/course
import ../rules/machines { Trial }
import ../rules/physics { Scene }
import ../rules/units { Time, centimeter, meter }

// In centimeters.
const level_left = course.left_edge / centimeter
const level_right = course.right_edge / centimeter
const camera_lead = 230.0

// The overview stops this far along, which is past the flag and short of the level's end.
const overview_right = 4400
const overview_width = overview_right - level_left

// A camera shows `width` centimeters, and nothing past `limit`. The close one goes on to the end of
// the last block, so as to have 5 m in view ahead of a Pip who's at the flag.
table Camera | width: Int | limit: Int {
  wide       | 1300       | overview_right
  close      | 800        | level_right
}

// In a window with fewer pixels across than this, the wide camera's Pips are too small.
const wide_window = 580

// The camera follows the fastest machine that hasn't fallen, or else the one that got furthest.
fn Camera.left(self, trials: [Trial], time: Time) -> F64 {
  places = trials.map(trial => trial.run.picture_at(time).at)
  followed = places.first_where(at => at.y > -meter)
    else places.max_by(at => at.x)
    else panic("there are machines to follow")
  min(across(followed.x) - camera_lead, F64(@limit - @width))
}

// The trails would give away what's coming, so they can be left out.
pub view Level(scene: Scene, trials: [Trial], time: Time, has_trails: Bool) {
  live camera = if viewport.width < wide_window { Camera.close } else { Camera.wide }
  live left = @camera.left(trials, time)

  <svg
    class="drawing camera"
    viewBox="{@left} -410 {@camera.width} 490"
    role="img"
    aria-label="The level, with a Pip for each machine"
  >
    <Backdrop left={level_left} right={@camera.limit}/>
    <Contents scene={scene} trials={trials} time={time} has_trails={has_trails}/>
  </svg>
  <svg class="drawing overview" viewBox="{level_left} -490 {overview_width} 580" aria-hidden="true">
    <rect class="lens" x={@left} y="-490" width={@camera.width} height="580"/>
    <Contents scene={scene} trials={trials} time={time} has_trails={has_trails}/>
  </svg>
}

view Contents(scene: Scene, trials: [Trial], time: Time, has_trails: Bool) {
  <Solids solids={scene.solids}/>
  <Flag/>
  for trial in trials if has_trails {
    played = course.played(trial.run)
    <g class="machine-{trial.machine.name}"><Trail states={played}/><SkipFlags states={played}/></g>
  }
  for trial in trials {
    <g class="runner machine-{trial.machine.name}">
      <Pip scene={scene} run={trial.run} time={time}/>
    </g>
  }
}

// The cloth flies higher than Pip's head gets, even if she leaps over the line.
view Flag() {
  <g transform="translate({across(course.finish_line)})">
    <path class="pole" d="M0,0 V-365"/>
    <path class="cloth" d="M0,-365 l130,50 l-130,50 z"/>
  </g>
}
