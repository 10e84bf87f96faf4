// Any jump for a ledge. The essay's own is in essay.stet, and a reader's comes from numbers.stet.
import ./game_loop { Run }
import ./geometry { Point, Solid }
import ./physics { Scene }
import ./units { Gravity, Length, Speed, Time, millisecond, speed_per_tick }

// Pip runs from the origin, and jumps at once.
pub data Jump { run_speed: Speed, jump_speed: Speed, gravity: Gravity, floor: Solid, ledge: Solid }

pub fn Jump.scene(self) -> Scene {
  Scene {
    solids: [@floor, @ledge],
    start: Point { x: 0, y: 0 },
    speed: @run_speed,
    jump_speed: @jump_speed,
    gravity: @gravity,
    presses: [0],
  }
}

// Where the parabola is, with no frames and nothing in the way.
fn Jump.true_position(self, time: Time) -> Point {
  fall = @gravity * time * time / (2 * speed_per_tick)
  Point { x: @run_speed * time, y: @jump_speed * time - fall }
}

pub fn Jump.true_peak(self) -> Length { @true_position(@jump_speed * speed_per_tick / @gravity).y }

// The parabola, from the floor until it meets the ledge or the floor again.
pub fn Jump.true_curve(self) -> List<Point> {
  var points: List<Point> = [@true_position(0)]
  loop {
    (from, to) = (points[points.size - 1], @true_position(points.size * 2 * millisecond))
    if to.y < @floor.top or @ledge.crossing(from, to) is not none { return points }
    points.push(to)
  }
}

pub table Outcome | label: Str {
  landed          | "Lands on the ledge"
  missed          | "Misses the ledge"
  grounded        | "Never leaves the floor"
  through_ledge   | "Goes through the ledge"
  through_floor   | "Falls through the floor"
  unfinished      | "Still in the air"
}

pub fn Jump.outcome(self, run: Run) -> Outcome {
  // She's said to go through something only if a move was flagged for it, and always if one was.
  spec flags = run.states.flat_map(state => state.skips)
  claim (result == :through_floor) == flags.any(skip => skip.solid == @floor)
  claim (result is :through_floor | :through_ledge)
    == flags.any(skip => skip.solid == @floor or skip.solid == @ledge)

  // Otherwise she's said never to leave the floor just when no update has her above it.
  claim if result is not :through_floor | :through_ledge {
    (result == :grounded) == @never_rises(run)
  }

  end = run.last_state().at
  if has_skipped(run, @floor) { return :through_floor }
  if has_skipped(run, @ledge) { return :through_ledge }
  if run.peak() <= @floor.top { return :grounded }
  if not @scene().is_standing(end) { return :unfinished }
  if end.y == @ledge.top { :landed } else { :missed }
}

fn has_skipped(run: Run, solid: Solid) -> Bool {
  run.states.any(state => state.skips.any(skip => skip.solid == solid))
}

pub spec fn Jump.never_rises(self, run: Run) -> Bool {
  every state in run.states { state.at.y <= @floor.top }
}
