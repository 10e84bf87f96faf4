// The jump for the ledge, which is the essay's running example.
import ./frames { Frames }
import ./game_loop { Run }
import ./geometry { Point, Solid }
import ./physics { Scene, State, tuned_rate, usual_gravity }
import ./units {
  Gravity, Length, Speed, Time, centimeter, meter, meter_per_second, millisecond, speed_per_tick,
}

pub const duration: Time = 1200 * millisecond
pub const run_speed: Speed = 6 * meter_per_second
const jump_speed: Speed = 88 * meter_per_second / 10

pub const floor = Solid { left: -meter, right: 9 * meter, bottom: -30 * centimeter, top: 0 }

pub const ledge = Solid {
  left: 355 * centimeter,
  right: 9 * meter,
  bottom: 125 * centimeter,
  top: 155 * centimeter,
}

// Pip runs from the origin, and jumps at once.
pub data Jump { run_speed: Speed, jump_speed: Speed, gravity: Gravity, floor: Solid, ledge: Solid }

// The essay's own jump. Figure 9 has the reader's.
pub const usual = Jump { run_speed, jump_speed, gravity: usual_gravity, floor, ledge }
pub const scene = usual.scene()
pub const true_peak: Length = usual.true_position(jump_speed * speed_per_tick / usual_gravity).y

claim scene.is_sound()

pub fn Jump.scene(self) -> Scene {
  Scene {
    solids: [@floor, @ledge],
    start: Point { x: 0, y: 0 },
    speed: @run_speed,
    jump_speed: @jump_speed,
    gravity: @gravity,
    presses: [0],
  }
}

// Where the parabola is, with no frames and nothing in the way.
fn Jump.true_position(self, time: Time) -> Point {
  fall = @gravity * time * time / (2 * speed_per_tick)
  Point { x: @run_speed * time, y: @jump_speed * time - fall }
}

// The parabola, from the floor until it meets the ledge or the floor again.
pub fn Jump.true_curve(self) -> List<Point> {
  var points: List<Point> = [@true_position(0)]
  loop {
    (from, to) = (points[points.size - 1], @true_position(points.size * 2 * millisecond))
    if to.y < @floor.top or @ledge.crossing(from, to) is not none { return points }
    points.push(to)
  }
}

pub table Outcome | label: Str {
  landed          | "Lands on the ledge"
  missed          | "Misses the ledge"
  grounded        | "Never leaves the floor"
  through_ledge   | "Goes through the ledge"
  through_floor   | "Falls through the floor"
  unfinished      | "Still in the air"
}

pub fn Jump.outcome(self, run: Run) -> Outcome {
  // She's said to go through something only if a move was flagged for it, and always if one was.
  spec flags = run.states.flat_map(state => state.skips)
  claim (result == :through_floor) == flags.any(skip => skip.solid == @floor)
  claim (result is :through_floor | :through_ledge)
    == flags.any(skip => skip.solid == @floor or skip.solid == @ledge)

  // Otherwise she's said never to leave the floor just when no update has her above it.
  claim if result is not :through_floor | :through_ledge {
    (result == :grounded) == @never_rises(run)
  }

  end = run.last_state().at
  if has_skipped(run, @floor) { return :through_floor }
  if has_skipped(run, @ledge) { return :through_ledge }
  if peak(run) <= @floor.top { return :grounded }
  if not @scene().is_standing(end) { return :unfinished }
  if end.y == @ledge.top { :landed } else { :missed }
}

pub fn outcome(run: Run) -> Outcome { usual.outcome(run) }

fn has_skipped(run: Run, solid: Solid) -> Bool {
  run.states.any(state => state.skips.any(skip => skip.solid == solid))
}

spec fn Jump.never_rises(self, run: Run) -> Bool {
  every state in run.states { state.at.y <= @floor.top }
}

// With no cures and any frames, she's said never to leave the floor just when no update has her
// above it. That's just when the first frame lasts 440 ms or more, so the page can blame it.
pub proof fn grounded_by_first_frame(frames: Frames) {
  claim if game_loop.run_per_frame(scene, frames, :end_point) returns run {
    if outcome(run) returns said {
      (said == :grounded) == usual.never_rises(run)
        and usual.never_rises(run) == (frames.length(0) >= 440 * millisecond)
    }
  }

  if game_loop.run_per_frame(scene, frames, :end_point) returns run {
    first_update_decides(frames.length(0))
    if frames.length(0) >= 440 * millisecond {
      // Each later frame hands on what held at its start.
      prove every frame in 1..frames.count() {
        not has_lost_jump(run.states[frame]) or has_lost_jump(run.states[frame + 1])
      } by {
        if has_lost_jump(run.states[frame]) { stays_down(run.states[frame], frames.length(frame)) }
      }

      prove every n in 1..run.states.size { has_lost_jump(run.states[n]) }
    }
  }
}

// Her one press has been read, and she's on the floor or has run off the end of it.
spec fn has_lost_jump(state: State) -> Bool {
  state.time > 0
    and state.presses_read == 1
    and state.skips.is_empty()
    and state.speed == run_speed
    and state.climb <= 0
    and state.at.x >= 0
    and (state.at.y == floor.top or (state.at.y < floor.top and state.at.x > floor.right))
}

proof fn first_update_decides(length: Time) {
  require length > 0
  claim if scene.update(scene.first_state(), length, :end_point) returns after {
    if length >= 440 * millisecond { has_lost_jump(after) } else { after.at.y > floor.top }
  }
}

proof fn stays_down(before: State, length: Time) {
  require has_lost_jump(before) and length > 0
  claim if scene.update(before, length, :end_point) returns after { has_lost_jump(after) }
}

// The highest place that any update left her in.
pub fn peak(run: Run) -> Length {
  run.states.map(state => state.at.y).max() else panic("a run has its first state")
}

// The designer's frames, but with one that's stretched from about `from_ms` until `to_ms`.
pub fn stutter(from_ms: Int, to_ms: Int) -> Frames {
  steady = Frames.steady(tuned_rate, duration)
  first = steady.inner().first_where(time => time > from_ms * millisecond) else return steady
  steady.dragged(first, to_ms * millisecond)
}
