// A dash along the floor at a thin wall.
import ./frames { Rate, longest_frame_at }
import ./geometry { Point, Solid }
import ./physics { Scene }
import ./units { Time, centimeter, meter, meter_per_second, millisecond, second }

// This is long enough for the slowest dash to get past the furthest wall at any frame rate.
pub const duration: Time = 700 * millisecond

// A floor that no dash or slide gets to the end of.
pub const track = Solid { left: -meter, right: 100 * meter, bottom: -8 * centimeter, top: 0 }

// The speed is in meters a second, and the wall's sizes are in centimeters.
pub data Dash { speed: Int = 18, thickness: Int = 20, distance: Int = 440 }

pub fn Dash.scene(self) -> Scene {
  wall = Solid {
    left: @distance * centimeter,
    right: (@distance + @thickness) * centimeter,
    bottom: track.bottom,
    top: 50 * centimeter,
  }

  Scene { solids: [track, wall], start: Point { x: 0, y: 0 }, speed: @speed * meter_per_second }
}

// The lowest frame rate at which a frame's move is shorter than the wall is thick. Frames are
// whole ticks, so it's the longest of them that counts.
pub fn Dash.safe_rate(self) -> Int {
  require @speed > 0 and @thickness > 0
  claim every rate: Rate {
    (rate >= result)
      == (@speed * meter_per_second * longest_frame_at(rate) < @thickness * centimeter)
  }

  longest_safe_frame = (@thickness * centimeter - 1) / (@speed * meter_per_second)
  second.ceil_div(longest_safe_frame)
}
