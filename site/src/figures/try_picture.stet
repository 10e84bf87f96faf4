// One try at a designer's own jump, scaled to fit a picture whose shape never changes.
import ../parts/scenery {
  Backdrop, Curve, Pip, SkipFlags, Solids, Trail, across, down, line_through,
}
import ../rules/game_loop { Run }
import ../rules/geometry { Point, Solid }
import ../rules/jump as jumps { Jump }
import ../rules/units { Length, Time, centimeter }

// In the picture's own units, in which Pip is always 44 tall. The margins leave room for her.
const width = 640
const height = 340
const side_margin = 50.0
const top_margin = 58.0
const bottom_margin = 34.0

// Where the jump starts in the picture, and how many of its units a centimeter takes.
data Fit { x: F64, y: F64, scale: F64 }

// The points include the start, which is at the origin, and none is to the left of it.
fn fit(points: [Point]) -> Fit {
  var right = 0, top = 0, bottom = 0
  for point in points {
    right = max(right, point.x)
    top = max(top, point.y)
    bottom = min(bottom, point.y)
  }

  scale = min(
    (F64(width) - 2.0 * side_margin) / across(right),
    (F64(height) - top_margin - bottom_margin) / across(top - bottom),
  )
  Fit {
    x: (F64(width) - across(right) * scale) / 2.0,
    y: F64(height) - bottom_margin - down(bottom) * scale,
    scale,
  }
}

// What's this far across the picture.
fn Fit.length_at(self, x: Int) -> Length {
  ((F64(x) - @x) / @scale * F64(centimeter)).to_int() else panic("the scale is positive")
}

// `long_frame` is which of the run's frames is the long one.
pub view TryPicture(jump: Jump, run: Run, long_frame: Int, time: Time) {
  live curve = jump.true_curve()
  live path = run.states.map(state => state.at)
  live placed = fit(@curve + @path + [Point { x: jump.ledge.left, y: jump.ledge.top }])
  live solids = [
    Solid { ..jump.floor, left: @placed.length_at(0), right: @placed.length_at(width) },
    Solid { ..jump.ledge, right: @placed.length_at(width) },
  ]

  live before = run.pictures[long_frame]
  live after = run.pictures[long_frame + 1]
  live moves = @path[@before.updates..@after.updates + 1]
  live zoom = 1.0 / @placed.scale

  <svg
    class="drawing machine-desk"
    viewBox="0 0 {width} {height}"
    role="img"
    aria-label="The chosen try, beside the true curve"
    style.--zoom="{@zoom}"
  >
    <g transform="translate(0 {@placed.y})"><Backdrop left={0} right={width}/></g>
    <Key/>
    <g transform="translate({@placed.x} {@placed.y}) scale({@placed.scale})">
      <Solids solids={@solids} zoom={@zoom}/>
      // The first point comes twice, so that a frame with no step in it is still marked.
      <polyline class="long" points={line_through([@moves[0]] + @moves)}/>
      <Trail states={run.states}/>
      <Curve points={@curve}/>
      <SkipFlags states={run.states} zoom={@zoom}/>
      <Pip scene={jump.scene()} run={run} time={time}/>
    </g>
  </svg>
}

view Key() {
  <g class="key">
    <path class="dashes" d="M14,20 h20"/>
    <text x="42" y="20">"the true curve"</text>
    <g class="second">
      <path class="long" d="M20,20 h8"/>
      <text x="42" y="20">"the long frame"</text>
    </g>
  </g>
}
