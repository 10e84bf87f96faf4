// Ways for tests to make a designer's numbers.
import ./numbers { Field, Number, Numbers }

// The numbers are in the fields' order. If there's no cap, it stays as the figure opens.
pub fn case(line: Str) -> Numbers {
  var entries = numbers.first_entries()
  for i, word in line.words().list() { entries[i] = word }

  Numbers.read(entries) else panic("{line} doesn't read")
}

pub type Place = Int where 0 <= it <= 100

// Each place is how far along its field's range a number is, in hundredths.
pub fn case_at(places: [Int]) -> Numbers {
  var entries = numbers.first_entries()
  for field in Field.all {
    least = field.least_among(entries).units
    step = if field.has_tenths { 1 } else { 10 }
    units = least + (field.most.units - least) * places[Int(field)] / 100 / step * step
    entries[Int(field)] = numbers.shown(Number.units(units))
  }

  Numbers.read(entries) else panic("the numbers are in range")
}
