// The jump for the ledge, which is the essay's running example.
import ./frames { Frames }
import ./game_loop { Run }
import ./geometry { Point, Solid }
import ./physics { Scene, gravity, tuned_rate }
import ./units { Length, Speed, Time, centimeter, meter, meter_per_second, millisecond }

pub const duration: Time = 1200 * millisecond
pub const run_speed: Speed = 6 * meter_per_second
const jump_speed: Speed = 88 * meter_per_second / 10

pub const floor = Solid { left: -meter, right: 9 * meter, bottom: -30 * centimeter, top: 0 }

pub const ledge = Solid {
  left: 355 * centimeter,
  right: 9 * meter,
  bottom: 125 * centimeter,
  top: 155 * centimeter,
}

pub const scene = Scene {
  solids: [floor, ledge],
  start: Point { x: 0, y: 0 },
  speed: run_speed,
  jump_speed,
  presses: [0],
}

// Where the parabola is, with no frames and nothing in the way.
pub fn true_position(time: Time) -> Point {
  Point { x: run_speed * time, y: jump_speed * time - gravity * time * time / 2 }
}

pub const true_peak: Length = true_position(jump_speed / gravity).y

// The parabola, from the floor until it comes down on the ledge.
pub fn true_curve() -> List<Point> {
  var points = List<Point>()
  for time in 0..duration by 2 * millisecond {
    point = true_position(time)
    if ledge.contains(point) { break }
    points.push(point)
  }

  points
}

pub table Outcome | label: Str {
  landed          | "Lands on the ledge"
  missed          | "Misses the ledge"
  through_ledge   | "Goes through the ledge"
  through_floor   | "Falls through the floor"
  unfinished      | "Still in the air"
}

pub fn outcome(run: Run) -> Outcome {
  // She's said to go through something only if a move was flagged for it, and always if one was.
  spec flags = run.states.flat_map(state => state.skips)
  claim (result == :through_floor) == flags.any(skip => skip.solid == floor)
  claim (result is :through_floor | :through_ledge)
    == flags.any(skip => skip.solid == floor or skip.solid == ledge)

  end = run.last_state().at
  if has_skipped(run, floor) { return :through_floor }
  if has_skipped(run, ledge) { return :through_ledge }
  if not scene.is_standing(end) { return :unfinished }
  if end.y == ledge.top { :landed } else { :missed }
}

fn has_skipped(run: Run, solid: Solid) -> Bool {
  run.states.any(state => state.skips.any(skip => skip.solid == solid))
}

// The highest place that any update left her in.
pub fn peak(run: Run) -> Length {
  run.states.map(state => state.at.y).max() else panic("a run has its first state")
}

// The designer's frames, but with one that's stretched from about `from_ms` until `to_ms`.
pub fn stutter(from_ms: Int, to_ms: Int) -> Frames {
  steady = Frames.steady(tuned_rate, duration)
  first = steady.inner().first_where(time => time > from_ms * millisecond) else return steady
  steady.dragged(first, to_ms * millisecond)
}
