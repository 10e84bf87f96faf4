import ./essay

fn with_entry(field: Field, entry: Str) -> Entries {
  var entries = first_entries()
  entries[Int(field)] = entry
  entries
}

fn is_read(field: Field, entry: Str) -> Bool { Numbers.read(with_entry(field, entry)) is not none }

test "the first numbers are figure 1's jump, but for where its floor and ledge end" {
  expect first_entries() == ["6", "8.8", "20", "355", "155", "30", "60", "80", "500"]
  numbers = Numbers.read(first_entries()) else panic("the first entries read")
  expect numbers.rate() == 60 and numbers.long_frame() == 80 * millisecond
  expect numbers.cap() == 500 * millisecond
  expect numbers.jump() == Jump {
    ..essay.jump,
    floor: Solid { ..essay.jump.floor, right: far_end },
    ledge: Solid { ..essay.jump.ledge, right: far_end },
  }
}

test "each field takes both ends of its range, and nothing beyond or between its steps" {
  for (field, taken, refused) in [
    (Field.run, "1 15 1.1", "0.9 15.1 6.05"),
    (:jump, "2 15 14.9", "1.9 15.1 8.85"),
    (:gravity, "8 60 9.8", "7.9 60.1 9.81"),
    (:distance, "50 3000", "49 3001 355.5"),
    (:height, "10 1000", "9 1001 155.5"),
    (:thickness, "1 100", "0 101 1.5"),
    (:rate, "13 144", "9 145 59.9"),
    (:longest, "16 500", "15 501 16.7"),
    (:cap, "20 500", "19 501 33.3"),
  ] {
    for entry in taken.words() { expect is_read(field, entry) }
    for entry in refused.words() { expect not is_read(field, entry) }
  }
}

test "an entry is read by its value, and anything that isn't a number is refused" {
  for entry in ["9.8", " 9.8 ", "9.80", "09.8", "9,8"] {
    expect Field.gravity.read(with_entry(:gravity, entry)) == 9.8
  }

  for entry in ["", " ", "abc", "-9.8", "9.8.1", "9 8", "10,000", ".", "NaN", "9".repeat(30)] {
    expect not is_read(:gravity, entry)
  }
}

test "the longest frame is at least a steady one, rounded down" {
  least = ["10", "30", "60", "144"].map(rate => Field.longest.least_among(with_entry(:rate, rate)))
  expect least == [100, 33, 16, 6]
  expect Field.rate.read(with_entry(:rate, "10")) == 10 and not is_read(:rate, "10")

  // A bad rate isn't held against the longest frame.
  expect Field.longest.read(with_entry(:rate, "0")) == 80
}
