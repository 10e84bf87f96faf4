// Measurements and results, as the reader sees them.
import ../rules/jump { Outcome }
import ../rules/units {
  Length, Speed, Time, centimeter, meter, meter_per_second, millisecond, second,
}

pub fn meters(length: Length) -> Text { "{(F64(length) / F64(meter)).to_fixed(2)} m" }
pub fn centimeters(length: Length) -> Text { "{(F64(length) / F64(centimeter)).to_fixed(0)} cm" }
pub fn seconds(time: Time) -> Text { "{(F64(time) / F64(second)).to_fixed(2)} s" }

// This is exact, since a tick is a tenth of a millisecond.
pub fn milliseconds(time: Time) -> Text { "{time / millisecond}.{time % millisecond} ms" }

// These have a digit for every unit of the simulation.
pub fn exact_meters(length: Length) -> Text { "{(F64(length) / F64(meter)).to_fixed(7)} m" }

pub fn exact_speed(speed: Speed) -> Text {
  "{(F64(speed) / F64(meter_per_second)).to_fixed(3)} m/s"
}

expect exact_meters(19_055_541) == "1.9055541 m" and exact_speed(-1601) == "-1.601 m/s"
expect milliseconds(12_005) == "1200.5 ms" and milliseconds(0) == "0.0 ms"
expect meters(19_055_540) == "1.91 m" and centimeters(1_448_714) == "14 cm"

// Whether a result is what the designer wanted.
pub type Tone = good | warn | bad

pub table tone_of(outcome: Outcome) -> Tone {
  :landed                             => :good
  :missed or :grounded or :unfinished => :warn
  :through_ledge or :through_floor    => :bad
}
