// A slide along the floor, until friction stops it.
import ./dash { track }
import ./game_loop { Run }
import ./geometry { Point }
import ./physics { Friction, Percent, Scene }
import ./units { Length, Speed, Time, meter_per_second, second }

// The reader can't choose less friction than this, so by the end even the laptop has all but
// stopped.
pub const usual_friction: Percent = 15
pub const duration: Time = 3 * second
pub const first_speed: Speed = 15 * meter_per_second

pub fn scene(friction: Friction) -> Scene {
  claim result.keeps_pip_out_of_solids()

  Scene { solids: [track], start: Point { x: 0, y: 0 }, speed: first_speed, friction }
}

pub fn distance(run: Run) -> Length { run.last_state().at.x }
