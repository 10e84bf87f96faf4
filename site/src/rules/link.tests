import ./number_helpers { Place, case, case_at }

const sample = "case?run=5&jump=6.3&gravity=9.8&distance=450&height=150&thickness=20&rate=30"
  + "&longest=120&cap=100&try=5&fixed_steps=off&sweeping=on&blending=off"

test "a link spells out its numbers, its try and its switches" {
  link = Link { numbers: case("5 6.3 9.8 450 150 20 30 120 100"), chosen: [:sweeping], shown: 4 }
  expect link.fragment() == sample and Link.read(sample) == link
  expect is_link(sample) and not is_link("") and not is_link("rates")
}

test "any link reads back as it was" (
  places: [Place; 9],
  when: Place,
  switches: (Bool, Bool, Bool),
) {
  numbers = case_at(places.map(place => Int(place)))
  chosen = Cure.all.filter(cure => [switches.0, switches.1, switches.0 and switches.2][Int(cure)])
  link = Link { numbers, chosen, shown: (tries.count(numbers, chosen) - 1) * when / 100 }
  expect Link.read(link.fragment()) == link
}

test "a link with a bad part doesn't read" {
  for (good, bad) in [
    ("gravity=9.8", "gravity=0"), ("gravity=9.8", "gravity=9.81"), ("gravity=9.8", "gravity="),
    ("longest=120", "longest=32"), ("try=5", "try=0"), ("try=5", "try=29"), ("try=5", "try=x"),
    ("sweeping=on", "sweeping=yes"), ("blending=off", "blending=on"), ("run=5", "run=5&run=6"),
    ("run=5", "jump=5"), ("try=5", "try=5&wind=3"), ("cap=100", "cap=19"), ("cap=100", "cap=501"),
    ("cap=100", "cap=33.3"), ("cap=100", "cap="), ("cap=100", "cap"), ("cap=100", "wind=3"),
    ("cap=100", "cap=100&cap=100"),
  ] {
    expect Link.read(sample.replace(good, bad)) is none
  }

  expect Link.read(sample.replace("try=5", "try=28"))?.shown == 27
}

const older = sample.replace("&cap=100", "")

test "an older link has no cap, and reads with one of 500 ms" {
  expect Link.read(older)
    == Link { numbers: case("5 6.3 9.8 450 150 20 30 120 500"), chosen: [:sweeping], shown: 4 }
}

test "a link that lacks any part but its cap, or is cut short anywhere, doesn't read" {
  for whole in [sample, older] {
    parts = whole.replace("case?", "").split('&').list().map(part => Text(part))
    for missing in parts.filter(part => part != "cap=100") {
      expect Link.read("case?{parts.filter(part => part != missing).join("&")}") is none
    }

    for size in 0..whole.size { expect Link.read(whole.first_bytes(size)) is none }
  }
}

test "a link's try has to exist under its cap" {
  slow = "case?run=6&jump=8.8&gravity=20&distance=355&height=155&thickness=30&rate=15&longest=80"
    + "&cap=33&try=26&fixed_steps=off&sweeping=off&blending=off"
  expect Link.read(slow)?.shown == 25 and Link.read(slow.replace("cap=33", "cap=25")) is none
}
