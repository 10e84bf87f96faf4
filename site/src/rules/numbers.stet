// The nine numbers that a designer types in, and the jump that they describe.
import ./frames { Rate }
import ./geometry { Solid }
import ./jump { Jump }
import ./pacing { Cap }
import ./units { Length, Time, centimeter, meter, meter_per_second, millisecond }

pub type Number = Decimal(1)

// The longest frame's `least` is for the fastest rate. `Field.least_among` has it for the others.
pub table Field | label: Str | unit: Str | has_tenths: Bool | least: Number | most: Number
    | first: Number {
  run       | "Run speed"                    | "m/s"  | true  | 1  | 15   | 6
  jump      | "Jump speed"                   | "m/s"  | true  | 2  | 15   | 8.8
  gravity   | "Gravity"                      | "m/s²" | true  | 8  | 60   | 20
  distance  | "Distance to the ledge"        | "cm"   | false | 50 | 3000 | 355
  height    | "Height of its top"            | "cm"   | false | 10 | 1000 | 155
  thickness | "Thickness of ledge and floor" | "cm"   | false | 1  | 100  | 30
  rate      | "Player's frame rate"          | "fps"  | false | 10 | 144  | 60
  longest   | "Longest frame"                | "ms"   | false | 6  | 500  | 80
  cap       | "Engine's cap on a frame"      | "ms"   | false | 20 | 500  | 500
}

// What has been typed, with an entry for each field, in their order.
pub type Entries = List<Text> where it.size == Field.all.size

pub fn first_entries() -> Entries { Field.all.map(field => shown(field.first)) }

pub fn shown(number: Number) -> Text { number.text().without_trailing_zeros() }

// Some phones' number pads have a comma and no point. One that marks thousands doesn't read.
fn parse(entry: Str) -> Number? {
  (whole, tenth) = entry.trim().cut(',')
  Number.read(
    if tenth is some(digit) and digit.size <= 1 { "{whole}.{digit}" } else { entry.trim() }
  )
}

fn Field.read_from(self, entry: Str, least: Number) -> Number? {
  number = try parse(entry)
  if least <= number <= @most and (@has_tenths or number.units % 10 == 0) { number } else { none }
}

// The longest frame is at least a steady one, rounded down to a millisecond.
pub fn Field.least_among(self, entries: Entries) -> Number {
  if self != :longest { return @least }
  rate = Field.rate.read_from(entries[Int(Field.rate)], Field.rate.least) else return @least
  Number(1000 / whole(rate))
}

pub fn Field.read(self, entries: Entries) -> Number? {
  @read_from(entries[Int(self)], @least_among(entries))
}

fn whole(number: Number) -> Int { number.units / 10 }

// A number for each field, in their order.
pub type Numbers { pub readonly values: List<Number> }
  claim @values.size == Field.all.size
  claim every field: Field {
    field.least <= @values[Int(field)] <= field.most
      and (field.has_tenths or @values[Int(field)].units % 10 == 0)
  }
  claim whole(@values[Int(Field.longest)]) >= 1000 / whole(@values[Int(Field.rate)])

pub fn Numbers.read(entries: Entries) -> Numbers? {
  claim (result is none) == any field: Field { field.read(entries) is none }
  claim if result is some(numbers) {
    every field: Field { parse(entries[Int(field)]) == numbers.get(field) }
  }

  var values = List<Number>()
  for field in Field.all { values.push(try field.read(entries)) }

  Numbers { values }
}

pub fn Numbers.get(self, field: Field) -> Number { @values[Int(field)] }
pub fn Numbers.entries(self) -> Entries { @values.map(shown) }
pub fn Numbers.rate(self) -> Rate { whole(@get(:rate)) }
pub fn Numbers.long_frame(self) -> Time { whole(@get(:longest)) * millisecond }
pub fn Numbers.cap(self) -> Cap { whole(@get(:cap)) * millisecond }

// No flight gets this far, so the floor and the ledge may as well never end. The longest is in the
// air for 3.75 s and a frame, at 15 m/s.
pub const far_end: Length = 100 * meter

pub fn Numbers.jump(self) -> Jump {
  claim result.scene().keeps_pip_out_of_solids()

  (top, thickness) = (@length(:height), @length(:thickness))

  // A ledge that just reaches the floor is sunk into it by the least length, which joins them.
  bottom = if top == thickness { -1 } else { top - thickness }
  Jump {
    run_speed: @get(:run).units * meter_per_second / 10,
    jump_speed: @get(:jump).units * meter_per_second / 10,
    gravity: @get(:gravity).units,
    floor: Solid { left: -meter, right: far_end, bottom: -thickness, top: 0 },
    ledge: Solid { left: @length(:distance), right: far_end, bottom, top },
  }
}

fn Numbers.length(self, field: Field) -> Length { whole(@get(field)) * centimeter }
