// One update of the game, written the way that most games first write it.
import ./geometry {
  Fraction, Point, Solid, is_buried, is_from_to, is_inside_at, is_seamless, is_within,
}
import ./units { Gravity, Length, Speed, Time, meter, meter_per_second, second, speed_per_tick }

// This is 20 m/s².
pub const usual_gravity: Gravity = 200

// Whatever falls this far has left the game, and stays where it is.
const bottom_of_world: Length = -4 * meter

// The frame rate at which the designer chose the friction.
pub const tuned_rate = 60

pub type Percent = Int where 0 <= it <= 100

// `per_update` takes that share of the speed in every update. `by_time` takes it in a sixtieth of
// a second, and in proportion for a longer or a shorter update.
pub type Friction = per_update(Percent) | by_time(Percent)

// `end_point` notices a solid only if a move ends inside it, and `swept` looks at the whole move.
pub type Check = end_point | swept

// A level, and the player's inputs, which are the times at which Jump was pressed.
pub data Scene {
  solids: List<Solid>,
  start: Point,
  speed: Speed,
  jump_speed: Speed = 9 * meter_per_second,
  gravity: Gravity = usual_gravity,
  friction: Friction = :per_update(0),
  presses: List<Time> = [],
}

// A solid that a move went through, and how far along the move a point inside it is.
pub data Skip { solid: Solid, along: Fraction }

// All that the game knows after an update. `skips` is about that update alone.
pub data State {
  time: Time = 0,
  at: Point,
  speed: Speed,
  climb: Speed = 0,
  presses_read: Int = 0,
  skips: List<Skip> = [],
}

pub fn Scene.first_state(self) -> State { State { at: @start, speed: @speed } }

// She starts outside the solids, and they have no seam for her to slip along. So by the claims of
// `Scene.update`, no update leaves her inside anything that's drawn as solid.
pub spec fn Scene.keeps_pip_out_of_solids(self) -> Bool {
  @is_clear(@start) and is_seamless(@solids)
}

// Whether a point is outside every solid, or on a surface.
pub fn Scene.is_clear(self, point: Point) -> Bool {
  not @solids.any(solid => solid.contains(point))
}

// A solid is flagged only if the move to this state really went through it, and always if it did.
pub spec fn Scene.flags_match(self, from: Point, state: State) -> Bool {
  every skip in state.skips {
    @solids.has(skip.solid) and is_inside_at(skip.solid, from, state.at, skip.along)
  }
    and every solid in @solids {
      state.skips.any(skip => skip.solid == solid)
        or every along: Fraction { not is_inside_at(solid, from, state.at, along) }
    }
}

// Gravity takes its share of her climb, or of the speed that she jumps with.
pub spec fn Scene.is_pulled(self, before: State, after: State) -> Bool {
  lost = @climb_lost_by(after.time) - @climb_lost_by(before.time)
  if @is_standing(before.at) { return after.climb == 0 or after.climb == @jump_speed - lost }
  @is_under_ceiling(before.at) or after.climb == before.climb - lost
}

// Moves the game on by `length`. It's told nothing about frames or about the machine.
pub fn Scene.update(self, before: State, length: Time, check: Check) -> State {
  claim result.time == before.time + length
  claim @flags_match(before.at, result)
  claim @is_pulled(before, result)

  // No move ends inside a solid, so one that's flagged was left again, and not merely entered.
  claim if @is_clear(before.at) { @is_clear(result.at) }
  claim if @is_clear(before.at) and check == :swept { result.skips.is_empty() }

  // Nor does one end between two solids that look like one, if the scene has no seam.
  claim if @is_clear(before.at) and is_seamless(@solids) { not is_buried(result.at, @solids) }

  // Nothing takes her further than her speeds do.
  claim is_from_to(result.at.x - before.at.x, 0, result.speed * length)
  claim is_from_to(result.at.y - before.at.y, 0, result.climb * length)

  // Nothing stops her in the open. She goes as far as her speeds take her, unless she ends against
  // a solid, is sliding along a wall, or has left the game.
  claim if @is_clear(before.at) and before.at.y >= bottom_of_world {
    @solids.any(solid => solid.touches(result.at))
      or (result.at.y == before.at.y + result.climb * length
        and (result.at.x == before.at.x + result.speed * length
          or @solids.any(solid => solid.touches(before.at))))
  }

  presses_read = @presses.count(press => press <= before.time)
  speed = @friction.slow(before.speed, length)
  climb = @next_climb(before, length, is_pressed: presses_read > before.presses_read)
  forward = if @is_blocked(before.at) { 0 } else { speed }
  goal = Point { x: before.at.x + forward * length, y: before.at.y + climb * length }
  at = if before.at.y < bottom_of_world { before.at } else { @move_toward(before.at, goal, check) }
  State { time: before.time + length, at, speed, climb, presses_read, skips: @skips(before.at, at) }
}

fn Friction.slow(self, speed: Speed, length: Time) -> Speed {
  match self {
    :per_update(share) => speed * (100 - share) / 100
    :by_time(share) => speed * max(0, 100 * second - share * tuned_rate * length) / (100 * second)
  }
}

// The whole update's gravity is applied before the move, which is why a long one loses height.
fn Scene.next_climb(self, before: State, length: Time, is_pressed: Bool = false) -> Speed {
  lost = @climb_lost_by(before.time + length) - @climb_lost_by(before.time)
  is_standing = @is_standing(before.at)
  if not is_standing {
    climb = before.climb - lost
    return if @is_under_ceiling(before.at) { min(climb, 0) } else { climb }
  }

  if is_pressed { max(0, @jump_speed - lost) } else { 0 }
}

// It's the total since the game began that's rounded, so that updates' roundings don't add up.
pub fn Scene.climb_lost_by(self, time: Time) -> Speed { @gravity * time / speed_per_tick }

pub fn Scene.is_standing(self, at: Point) -> Bool {
  @solids.any(solid => at.y == solid.top and solid.left <= at.x <= solid.right)
}

pub fn Scene.is_under_ceiling(self, at: Point) -> Bool {
  @solids.any(solid => at.y == solid.bottom and solid.left <= at.x <= solid.right)
}

// The character only ever runs to the right.
pub fn Scene.is_blocked(self, at: Point) -> Bool {
  @solids.any(solid => at.x == solid.left and solid.bottom < at.y < solid.top)
}

fn Check.notices(self, solid: Solid, from: Point, to: Point) -> Bool {
  // Neither check notices a solid that the move doesn't go into.
  claim if result {
    any along: Fraction { is_inside_at(solid, from, to, along) }
  }

  prove solid.contains(to) == is_inside_at(solid, from, to, Fraction { part: 1, whole: 1 })
  match self {
    :end_point => solid.contains(to)
    :swept => solid.contains(to) or solid.crossing(from, to) is not none
  }
}

// A swept move is free if no point of it is inside a solid. For any other, only its end counts.
spec fn Scene.is_free(self, from: Point, to: Point, check: Check) -> Bool {
  if check == :end_point { return @is_clear(to) }
  every solid in @solids {
    every along: Fraction { not is_inside_at(solid, from, to, along) }
  }
}

// Shortens a move until the check notices nothing in its way.
fn Scene.move_toward(self, from: Point, goal: Point, check: Check) -> Point {
  claim result == from or not @solids.any(solid => check.notices(solid, from, result))
  claim is_within(result, from, goal)
  claim terminates

  // A move is shortened only if something is in its way, and then it ends on a surface.
  claim if @is_free(from, goal, check) { result == goal }
  claim if @is_clear(from) {
    result == goal or @solids.any(solid => solid.touches(result))
  }

  var to = goal
  while to != from and @solids.first_where(solid => check.notices(solid, from, to)) is some(solid) {
    decreases (to.x - from.x).abs() + (to.y - from.y).abs()

    to = solid.contact(from, to)
  }

  to
}

fn Scene.skips(self, from: Point, to: Point) -> List<Skip> {
  @solids.filter_map(solid => Skip { solid, along: try solid.crossing(from, to) })
}
