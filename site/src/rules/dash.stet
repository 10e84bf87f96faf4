// A dash along the floor at a thin wall.
import ./frames { Frames, Rate, longest_frame_at }
import ./geometry { Point, Solid }
import ./machines
import ./physics { Scene, State }
import ./units { Time, centimeter, meter, meter_per_second, millisecond, second }

// This is long enough for the slowest dash to get past the furthest wall at any frame rate.
pub const duration: Time = 700 * millisecond

// A floor that no dash or slide gets to the end of.
pub const track = Solid { left: -meter, right: 100 * meter, bottom: -8 * centimeter, top: 0 }

// The speed is in meters a second, and the wall's sizes are in centimeters.
pub data Dash { speed: Int = 18, thickness: Int = 20, distance: Int = 440 }

pub fn Dash.scene(self) -> Scene {
  claim if @is_on_track() { result.keeps_pip_out_of_solids() }

  wall = Solid {
    left: @distance * centimeter,
    right: (@distance + @thickness) * centimeter,
    bottom: track.bottom,
    top: 50 * centimeter,
  }

  Scene { solids: [track, wall], start: Point { x: 0, y: 0 }, speed: @speed * meter_per_second }
}

// The lowest frame rate at which a frame's move is no longer than the wall is thick. Frames are
// whole ticks, so it's the longest of them that counts.
pub fn Dash.safe_rate(self) -> Int {
  require @speed > 0 and @thickness > 0
  claim every rate: Rate {
    (rate >= result)
      == (@speed * meter_per_second * longest_frame_at(rate) <= @thickness * centimeter)
  }

  longest_safe_frame = @thickness * centimeter / (@speed * meter_per_second)
  second.ceil_div(longest_safe_frame)
}

// At the safe rate or above, no dash goes through the wall, wherever on the track it stands.
pub proof fn safe_rate_is_safe(dash: Dash, rate: Rate) {
  require dash.speed > 0 and dash.is_on_track()

  claim if dash.safe_rate() returns safe {
    if machines.plain_run(dash.scene(), duration, rate) returns run {
      rate < safe or every state in run.states { dash.is_held(state) }
    }
  }

  if dash.safe_rate() returns safe {
    if machines.plain_run(dash.scene(), duration, rate) returns run {
      frames = Frames.steady(rate, duration)
      if rate >= safe {
        // Each frame hands on what held at its start.
        prove every frame in 0..frames.count() {
          not dash.is_held(run.states[frame]) or dash.is_held(run.states[frame + 1])
        } by {
          if dash.is_held(run.states[frame]) {
            stays_held(dash, run.states[frame], frames.length(frame))
          }
        }
      }
    }
  }
}

// Below the safe rate it really is luck. Wherever the wall stands, the longest frame takes her
// through it if that frame starts just short of it.
pub proof fn slower_is_luck(dash: Dash, rate: Rate, before: State) {
  require dash.speed > 0 and dash.is_on_track()
  require dash.is_held(before) and before.at.x == dash.distance * centimeter - 1

  claim if dash.safe_rate() returns safe {
    if dash.scene().update(before, longest_frame_at(rate), :end_point) returns after {
      rate >= safe or after.at.x >= (dash.distance + dash.thickness) * centimeter
    }
  }
}

spec fn Dash.is_on_track(self) -> Bool {
  @thickness > 0 and @distance >= 0 and (@distance + @thickness) * centimeter <= track.right
}

// She's on the track at full speed, and hasn't gone into the wall or through it.
spec fn Dash.is_held(self, state: State) -> Bool {
  state.skips.is_empty()
    and 0 <= state.at.x <= @distance * centimeter
    and state.at.y == 0
    and state.speed == @speed * meter_per_second
    and state.presses_read == 0
}

// A move that's no longer than the wall is thick ends before the wall, or is stopped at it. It
// could reach the far face only by starting on the near one, and there she's blocked.
proof fn stays_held(dash: Dash, before: State, length: Time) {
  require dash.is_on_track() and dash.is_held(before)
  require 0 < before.speed * length <= dash.thickness * centimeter
  claim if dash.scene().update(before, length, :end_point) returns after { dash.is_held(after) }
}
