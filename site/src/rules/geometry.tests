const wall = Solid { left: 10, right: 12, bottom: 0, top: 20 }

fn at(x: Int, y: Int) -> Point { Point { x, y } }

test "a path that goes in one side and out of the other crosses, halfway through the wall" {
  along = wall.crossing(at(0, 5), at(20, 5)) else panic("the path crosses")
  expect along.part * 20 == along.whole * 11
  expect wall.crossing(at(20, 5), at(0, 5)) is not none
}

test "a path that passes over a wall doesn't cross it, though its ends are on opposite sides" {
  expect wall.crossing(at(0, 15), at(20, 30)) is none
}

test "touching a face, an edge or a corner isn't crossing" {
  expect wall.crossing(at(0, 5), at(10, 5)) is none
  expect wall.crossing(at(0, 20), at(30, 20)) is none
  expect wall.crossing(at(0, 10), at(20, 30)) is none
  expect wall.crossing(at(0, 9), at(20, 29)) is not none
}

test "contact is on the face that the path comes to last" {
  expect wall.contact(at(0, 25), at(20, 5)) == at(10, 15)
  expect wall.contact(at(9, 24), at(13, 16)) == at(11, 20)
  expect wall.contact(at(11, -5), at(11, 50)) == at(11, 0)
  expect wall.contact(at(30, 5), at(0, 5)) == at(12, 5)
}

type Near = Int where 0 <= it <= 8

// On so small a grid, a path enters and leaves at multiples of 1 / (dx * dy), so trying every half
// of one of those can't miss a crossing.
test "crossing agrees with trying many points along the path" (a: Near, b: Near, c: Near, d: Near) {
  block = Solid { left: 3, right: 5, bottom: 2, top: 6 }
  samples = 2 * max(1, (c - a).abs()) * max(1, (d - b).abs())
  var is_hit = false
  for i in 0..=samples {
    (x, y) = (a * samples + (c - a) * i, b * samples + (d - b) * i)
    if 3 * samples < x < 5 * samples and 2 * samples < y < 6 * samples { is_hit = true }
  }

  expect (block.crossing(at(a, b), at(c, d)) is not none) == is_hit
}
