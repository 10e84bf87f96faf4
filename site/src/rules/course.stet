// A short level for the reader to play. Pip runs by herself, and the only input is Jump.
import ./game_loop { Run }
import ./geometry { Point, Solid }
import ./physics { Scene }
import ./units { Length, Time, centimeter, meter, meter_per_second, millisecond, second }

pub const time_limit: Time = 11 * second
pub const finish_line: Length = 39 * meter

// Below this she's out of sight, and can't get back.
const lost_depth: Length = -meter

// Sizes are in centimeters.
fn block(left: Int, right: Int, bottom: Int, top: Int) -> Solid {
  Solid {
    left: left * centimeter,
    right: right * centimeter,
    bottom: bottom * centimeter,
    top: top * centimeter,
  }
}

// There's a gap, a thin hurdle, a high ledge, and a drop to the finish.
const solids: List<Solid> = [
  block(-400, 1000, -35, 0),
  block(1300, 2400, -35, 0),
  block(1810, 1825, -35, 80),
  block(2600, 3200, 130, 160),
  block(3200, 4050, -35, 0),
  block(4000, 4800, -35, 120),
]

// One run by the designer, for the reader to watch before they play.
pub const designers_presses: List<Time> = [1850, 3200, 4620].map(ms => ms * millisecond)

pub fn scene(presses: [Time]) -> Scene {
  Scene { solids, start: Point { x: 0, y: 0 }, speed: 5 * meter_per_second, presses }
}

pub type Outcome = finished | fell | out_of_time

// How a run ends, and when and where the machine shows that.
pub data Ending { outcome: Outcome, time: Time, at: Point }

pub fn ending(run: Run) -> Ending {
  for picture in run.pictures {
    (time, at) = (picture.time, run.states[picture.updates].at)
    if at.y < lost_depth { return Ending { outcome: :fell, time, at } }
    if at.x >= finish_line and at.y >= 0 { return Ending { outcome: :finished, time, at } }
  }

  Ending { outcome: :out_of_time, time: time_limit, at: run.last_state().at }
}
