// The simulation uses whole numbers alone, so that its sums are exact and two runs can be compared
// with `==`. The units are chosen so that a speed times a time is a length, with nothing to round.

// In ticks, which are tenths of a millisecond.
pub type Time = Int

// In millimeters a second.
pub type Speed = Int

// In tenths of a meter a second squared. A Gravity of 100 takes a Speed of 1 in each tick, so
// this is the one unit that needs rounding.
pub type Gravity = Int

// In ten-millionths of a meter, which is how far a Speed of 1 goes in a tick.
pub type Length = Int

pub const millisecond: Time = 10
pub const second: Time = 1000 * millisecond
pub const meter_per_second: Speed = 1000
pub const meter: Length = meter_per_second * second
pub const centimeter: Length = meter / 100
pub const speed_per_tick: Gravity = 100
