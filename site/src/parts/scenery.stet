// The things that scenes are drawn from. One unit of a drawing is a centimeter, and y points down.
import ../rules/game_loop { Run }
import ../rules/geometry { Fraction, Point, Solid }
import ../rules/physics { Scene, State }
import ../rules/units { Length, Time, centimeter, millisecond }

// Positions are kept to a hundredth of a unit, which is finer than any screen.
pub fn across(x: Length) -> F64 { (F64(x) * 100.0 / F64(centimeter)).round() / 100.0 }
pub fn down(y: Length) -> F64 { across(-y) }

fn pair(point: Point) -> Text { "{across(point.x)},{down(point.y)}" }

pub fn line_through(points: [Point]) -> Text { points.map(pair).join(" ") }

// With round caps, each of these empty lines is a dot, so one element draws them all.
fn dots_at(points: [Point]) -> Text { points.map(point => "M{pair(point)}h0").join("") }

// Far hills and stars, from `left` to `right`, which are in centimeters.
pub view Backdrop(left: Int, right: Int) {
  live hills = List.filled_by((right - left) / 20 + 2, i => {
    x = F64(left + i * 20)
    "{x},{(-48.0 - 26.0 * (x / 97.0).sin() - 13.0 * (x / 41.0).cos()).round()}"
  })

  live stars =
    List.filled_by((right - left) / 23, i => "M{left + i * 23},{-95 - i * i * 37 % 260}h0")

  <rect class="sky" x={left} y="-1000" width={right - left} height="1000"/>
  <path class="stars" d={@stars.join("")}/>
  <polygon class="hills" points="{left},0 {@hills.join(" ")} {right + 20},0"/>
}

// In a drawing that's scaled down, `zoom` enlarges the marks that have to keep their size.
pub view Solids(solids: [Solid], zoom: F64 = 1.0) {
  for i, solid in solids key i {
    (x, y, width) = (across(solid.left), down(solid.top), across(solid.right - solid.left))
    height = across(solid.top - solid.bottom)
    <rect class="solid" x={x} y={y} width={width} height={height}/>
    <rect class="turf" x={x} y={y} width={width} height={min(3.0 * zoom, height)}/>
  }
}

pub view Curve(points: [Point]) { <polyline class="curve" points={line_through(points)}/> }

// A dot for each update, joined by the straight moves between them.
pub view Trail(states: [State]) {
  live points = states.map(state => state.at)

  <polyline class="trail" points={line_through(@points)}/>
  <path class="dots" class.dense={is_dense(states)} d={dots_at(@points)}/>
}

fn is_dense(states: [State]) -> Bool {
  states[states.size - 1].time < states.size * 10 * millisecond
}

// A ring around a point of each move that's inside the solid which it skipped.
pub view SkipFlags(states: [State], zoom: F64 = 1.0) {
  for n in 1..states.size if not states[n].skips.is_empty() {
    (from, to) = (states[n - 1].at, states[n].at)
    <polyline class="skipping" points={line_through([from, to])}/>
    for i, skip in states[n].skips key i {
      x = part_way(across(from.x), across(to.x), skip.along)
      y = part_way(down(from.y), down(to.y), skip.along)
      <circle class="skip" cx={x} cy={y} r={11.0 * zoom}><title>"Skipped"</title></circle>
    }
  }
}

fn part_way(from: F64, to: F64, along: Fraction) -> F64 {
  from + (to - from) * F64(along.part) / F64(along.whole)
}

// Pip, as the machine is showing her at this time. The game tracks only the point between her feet.
pub view Pip(scene: Scene, run: Run, time: Time) {
  live at = run.picture_at(time).at
  live stride = if scene.is_standing(@at) { 2.0 + 4.0 * (across(@at.x) / 9.0).sin() } else { 7.0 }

  <g class="pip" transform="translate({pair(@at)})">
    // At a wall she's drawn just short of that point, so as not to be half inside it.
    <g transform={if scene.is_blocked(@at) { "translate(-12)" }}>
      <path class="legs" d="M-3,-10 L{-3.0 - @stride},-1.5 M3,-10 L{3.0 + @stride},-1.5"/>
      <path class="legs" d="M-1,-33 q-1,-7 -8,-8"/>
      <circle class="body" cx="-10" cy="-41" r="3"/>
      <rect class="body" x="-12" y="-34" width="24" height="26" rx="10"/>
      <path class="eyes" d="M1,-25 v4 M7,-25 v4"/>
    </g>
  </g>
}

// A flag that marks where Pip is meant to get to.
pub view Goal(x: Length) {
  <path class="goal" transform="translate({across(x)})" d="M0,0 V-56 l18,6 l-18,6"/>
}
