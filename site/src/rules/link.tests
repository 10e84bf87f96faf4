import ./number_helpers { Place, case, case_at }

const sample = "case?run=5&jump=6.3&gravity=9.8&distance=450&height=150&thickness=20&rate=30"
  + "&longest=120&try=5&fixed_steps=off&sweeping=on&blending=off"

test "a link spells out its numbers, its try and its switches" {
  link = Link { numbers: case("5 6.3 9.8 450 150 20 30 120"), chosen: [:sweeping], shown: 4 }
  expect link.fragment() == sample and Link.read(sample) == link
  expect is_link(sample) and not is_link("") and not is_link("rates")
}

test "any link reads back as it was" (
  places: [Place; 8],
  when: Place,
  switches: (Bool, Bool, Bool),
) {
  numbers = case_at(places.map(place => Int(place)))
  chosen = Cure.all.filter(cure => [switches.0, switches.1, switches.0 and switches.2][Int(cure)])
  link = Link { numbers, chosen, shown: (tries.count(numbers, chosen) - 1) * when / 100 }
  expect Link.read(link.fragment()) == link
}

test "a link with a bad part doesn't read" {
  for (good, bad) in [
    ("gravity=9.8", "gravity=0"), ("gravity=9.8", "gravity=9.81"), ("gravity=9.8", "gravity="),
    ("longest=120", "longest=32"), ("try=5", "try=0"), ("try=5", "try=29"), ("try=5", "try=x"),
    ("sweeping=on", "sweeping=yes"), ("blending=off", "blending=on"), ("run=5", "run=5&run=6"),
    ("run=5", "jump=5"), ("try=5", "try=5&wind=3"),
  ] {
    expect Link.read(sample.replace(good, bad)) is none
  }

  expect Link.read(sample.replace("try=5", "try=28"))?.shown == 27
}

test "a link that lacks a part, or is cut short anywhere, doesn't read" {
  parts = sample.replace("case?", "").split('&').list().map(part => Text(part))
  for missing in parts {
    expect Link.read("case?{parts.filter(part => part != missing).join("&")}") is none
  }

  for size in 0..sample.size { expect Link.read(sample.first_bytes(size)) is none }
}
