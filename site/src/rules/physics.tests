import ./units { centimeter, millisecond }

// Sizes are in centimeters.
fn block(left: Int, right: Int, bottom: Int, top: Int) -> Solid {
  Solid {
    left: left * centimeter,
    right: right * centimeter,
    bottom: bottom * centimeter,
    top: top * centimeter,
  }
}

fn at(x: Int, y: Int) -> Point { Point { x: x * centimeter, y: y * centimeter } }

const floor = block(-100, 10_000, -20, 0)
const wall = block(100, 120, -20, 100)
const dash = Scene { solids: [floor, wall], start: at(0, 0), speed: 10 * meter_per_second }

fn after(scene: Scene, milliseconds: [Int], check: Check = :end_point) -> State {
  var state = scene.first_state()
  for length in milliseconds { state = scene.update(state, length * millisecond, check) }

  state
}

test "a jump rises at 9 m/s, less the update's gravity" {
  jump = Scene { ..dash, solids: [floor], presses: [0] }
  expect after(jump, [100]).at == at(100, 70)
  expect after(jump, [100, 100]).at == at(200, 120)
  expect after(jump, [200]).at == at(200, 100)
}

type AnyGravity = Gravity where 80 <= it <= 600
type FrameLength = Time where 1 <= it <= 500

// A gravity of 9.8 m/s² takes 0.98 mm/s in a tick.
test "under any gravity, rounding never puts her climb 1 mm/s out" (
  gravity: AnyGravity,
  lengths: List<FrameLength>,
) {
  jump = Scene { ..dash, solids: [floor], gravity, presses: [0] }
  var state = jump.first_state()
  for length in lengths + List.filled(600, 69) {
    state = jump.update(state, length, :swept)
    expect (100 * state.climb - (900_000 - gravity * state.time)).abs() < 100
    if jump.is_standing(state.at) { return }
  }
}

test "a press in the air does nothing, then or on landing" {
  jump = Scene { ..dash, solids: [floor], presses: [0, 100 * millisecond] }
  expect after(jump, [100, 100]).at == at(200, 120)
  expect after(jump, List.filled(12, 100), check: :swept).at.y == 0
}

test "a press during a long update is read by the next one" {
  jump = Scene { ..dash, solids: [floor], presses: [30 * millisecond] }
  expect after(jump, [100]).at == at(100, 0)
  expect after(jump, [100, 100]).at == at(200, 70)
}

test "a move that ends in the wall stops at its face, and stays there" {
  expect after(dash, [110]).at == at(100, 0) and after(dash, [110]).skips.is_empty()
  expect after(dash, [110, 500]).at == at(100, 0)
}

test "a move that ends beyond the wall skips it, unless the check is swept" {
  skipped = after(dash, [130])
  expect skipped.at == at(130, 0) and skipped.skips.map(skip => skip.solid) == [wall]
  expect after(dash, [130], check: :swept).at == at(100, 0)
}

test "a swept move stops at the nearest wall, whatever their order in the level" {
  walls = Scene { ..dash, solids: [block(200, 210, -20, 100), floor, wall] }
  expect after(walls, [300], check: :swept).at == at(100, 0)
  expect after(walls, [300]).skips.size == 2
}

test "jumping clean over a wall isn't flagged" {
  hurdle = Scene { ..dash, solids: [floor, block(100, 120, -20, 40)], presses: [0] }
  over = after(hurdle, [200])
  expect over.at == at(200, 100) and over.skips.is_empty()
}

test "a ceiling stops a climb" {
  low = Scene { ..dash, solids: [floor, block(-100, 1000, 35, 200)], presses: [0] }
  expect after(low, [100]).at == at(50, 35)
  expect after(low, [100, 50, 50]).at == at(150, 30)
}

test "friction by the update ignores its length, and friction by time doesn't" {
  expect Friction.per_update(10).slow(1000, 5 * millisecond) == 900
  expect Friction.per_update(10).slow(1000, 50 * millisecond) == 900
  expect Friction.by_time(10).slow(1000, 50 * millisecond) == 700
  expect Friction.by_time(10).slow(1000, second) == 0
}

type Place = Int where -6 <= it <= 6
type Extent = Int where 1 <= it <= 5

test "a move among overlapping solids ends, and goes all the way if it's free" (
  blocks: List<(Place, Extent, Place, Extent)>,
  x: Place,
  y: Place,
  check: Check,
) {
  solids = blocks.map(((left, width, bottom, height)) => {
    Solid { left, right: left + width, bottom, top: bottom + height }
  })

  scene = Scene { ..dash, solids }
  goal = Point { x, y }
  end = scene.move_toward(at(0, 0), goal, check)
  if scene.skips(at(0, 0), goal).is_empty() { expect end == goal }
  expect min(0, x) <= end.x <= max(0, x) and min(0, y) <= end.y <= max(0, y)
}
