// A short level for the reader to play. Pip runs by herself, and the only input is Jump.
import ./game_loop { Run }
import ./geometry { Point, Solid }
import ./physics { Scene, State }
import ./units { Length, Time, centimeter, meter, meter_per_second, millisecond, second }

pub const time_limit: Time = 11 * second
pub const finish_line: Length = 39 * meter

// Below this she's out of sight, and can't get back.
const lost_depth: Length = -meter

// Sizes are in centimeters.
fn block(left: Int, right: Int, bottom: Int, top: Int) -> Solid {
  Solid {
    left: left * centimeter,
    right: right * centimeter,
    bottom: bottom * centimeter,
    top: top * centimeter,
  }
}

// There's a gap, a thin hurdle, a high ledge, and a drop to the finish.
const solids: List<Solid> = [
  block(-400, 1000, -35, 0),
  block(1300, 2400, -35, 0),
  block(1810, 1825, -35, 80),
  block(2600, 3200, 130, 160),
  block(3200, 4050, -35, 0),
  block(4000, 4800, -35, 120),
]

// Where the first block begins, and where the last one ends.
pub const left_edge: Length = solids[0].left
pub const right_edge: Length = solids[solids.size - 1].right

// One run by the designer, for the reader to watch before they play.
pub const designers_presses: List<Time> = [1850, 3200, 4620].map(ms => ms * millisecond)

pub fn scene(presses: [Time]) -> Scene {
  claim result.keeps_pip_out_of_solids()

  Scene { solids, start: Point { x: 0, y: 0 }, speed: 5 * meter_per_second, presses }
}

pub type Outcome = finished | fell | out_of_time

// How and where a run ends, what it skipped on the way, and when the machine shows the end.
pub data Ending { outcome: Outcome, at: Point, skips: Int, time: Time }

// The states that count, which stop at the update that decided the run. A slow machine may have run
// a few more before its next picture, and going by those would make equal runs look different.
pub fn played(run: Run) -> [State] {
  claim result == run.states[..deciding_update(run.states) + 1]

  decided = run.states.find_where(state => outcome_at(state.at) is not none)
  run.states[..(decided else run.states.size - 1) + 1]
}

pub fn ending(run: Run) -> Ending {
  // Only the states decide it, so machines that have the same states have the same ending.
  spec counted = run.states[..deciding_update(run.states) + 1]
  claim result.at == counted[counted.size - 1].at
    and result.outcome == (outcome_at(result.at) else :out_of_time)
  claim result.skips == counted.sum(state => state.skips.size)

  // A machine's result comes with its first picture of that update, and no sooner.
  claim every picture in run.pictures {
    (picture.time >= result.time) or picture.updates < counted.size - 1
  }

  claim run.pictures.any(
    picture => picture.time == result.time and picture.updates >= counted.size - 1
  )

  states = played(run)
  last = states.size - 1
  at = states[last].at
  shown = run.pictures.first_where(picture => picture.updates >= last)
  Ending {
    outcome: outcome_at(at) else :out_of_time,
    at,
    skips: states.sum(state => state.skips.size),
    time: shown?.time else panic("every update is followed by a picture"),
  }
}

// The first update after which she has fallen or finished, or else the last of all.
spec fn deciding_update(states: [State]) -> Int {
  states.find_where(state => outcome_at(state.at) is not none) else states.size - 1
}

fn outcome_at(at: Point) -> Outcome? {
  if at.y < lost_depth { return :fell }
  if at.x >= finish_line and at.y >= 0 { :finished } else { none }
}
