// Whether a straight path goes through a solid. This is what decides that a wall was skipped.
import ./units { Length }

// y points up.
pub data Point { x: Length, y: Length }

// A wall, a floor or a ledge. Its surface isn't part of its inside, so a path may run along it.
pub data Solid { left: Length, right: Length, bottom: Length, top: Length }
  where left < right and bottom < top

// How far along a path something is, from none of the way to all of it.
pub data Fraction { part: Int, whole: Int } where 0 <= part <= whole and whole > 0

pub fn Solid.contains(self, point: Point) -> Bool {
  claim result == is_inside_at(self, point, point, Fraction { part: 0, whole: 1 })

  @left < point.x < @right and @bottom < point.y < @top
}

// Whether a point is on one of the solid's faces.
pub spec fn Solid.touches(self, point: Point) -> Bool {
  @left <= point.x <= @right
    and @bottom <= point.y <= @top
    and (point.x == @left or point.x == @right or point.y == @bottom or point.y == @top)
}

// Whether there's something solid on every side of a point, so that it's drawn as being inside.
pub spec fn is_buried(point: Point, solids: [Solid]) -> Bool {
  (x, y) = (point.x, point.y)
  is_filled(x, y, solids)
    and is_filled(x - 1, y, solids)
    and is_filled(x, y - 1, solids)
    and is_filled(x - 1, y - 1, solids)
}

// Whether a solid covers the smallest square whose bottom left corner is here.
spec fn is_filled(x: Length, y: Length, solids: [Solid]) -> Bool {
  any solid in solids {
    solid.left <= x < solid.right and solid.bottom <= y < solid.top
  }
}

// Solids that only meet face to face look like one, but a path could run along the seam.
pub spec fn is_seamless(solids: [Solid]) -> Bool {
  every point: Point {
    not is_buried(point, solids) or solids.any(solid => solid.contains(point))
  }
}

// Whether the point that's this far along the path is strictly inside the solid.
pub spec fn is_inside_at(solid: Solid, from: Point, to: Point, along: Fraction) -> Bool {
  is_between_at(solid.left, solid.right, from.x, to.x, along)
    and is_between_at(solid.bottom, solid.top, from.y, to.y, along)
}

// Both sides are multiplied by the fraction's `whole`, so that nothing is rounded.
spec fn is_between_at(
  low: Length,
  high: Length,
  from: Length,
  to: Length,
  along: Fraction,
) -> Bool {
  low * along.whole < from * along.whole + (to - from) * along.part < high * along.whole
}

// Finds a point of the path that's inside the solid, if there's one.
pub fn Solid.crossing(self, from: Point, to: Point) -> Fraction? {
  claim if result is some(along) { is_inside_at(self, from, to, along) and @is_near(from, to) }
  claim if result is none {
    every along: Fraction { not is_inside_at(self, from, to, along) }
  }

  across = try span_between(@left, @right, from.x, to.x)
  up = try span_between(@bottom, @top, from.y, to.y)
  middle_of_both(across, up)
}

// A path is between two parallel faces from `enter / whole` of the way to `leave / whole` of the
// way. Those may be before its start or after its end.
data Span { enter: Int, leave: Int, whole: Int } where whole > 0

spec fn covers(span: Span, along: Fraction) -> Bool {
  span.enter * along.whole < along.part * span.whole < span.leave * along.whole
}

fn span_between(low: Length, high: Length, from: Length, to: Length) -> Span? {
  claim every along: Fraction {
    is_between_at(low, high, from, to, along) == (result is some(span) and covers(span, along))
  }

  if max(from, to) <= low or min(from, to) >= high { return none }
  if from < to {
    return Span { enter: low - from, leave: high - from, whole: to - from }
  }

  if from > to {
    return Span { enter: from - high, leave: from - low, whole: from - to }
  }

  Span { enter: -1, leave: 2, whole: 1 }
}

// The middle of the part of the path that's in both spans.
fn middle_of_both(a: Span, b: Span) -> Fraction? {
  claim if result is some(along) { covers(a, along) and covers(b, along) }
  claim if result is none {
    every along: Fraction { not (covers(a, along) and covers(b, along)) }
  }

  whole = a.whole * b.whole
  enter = max(0, max(a.enter * b.whole, b.enter * a.whole))
  leave = min(whole, min(a.leave * b.whole, b.leave * a.whole))
  if enter >= leave { return none }
  Fraction { part: enter + leave, whole: 2 * whole }
}

// Whether a point is in the rectangle that has the path as its diagonal.
pub spec fn is_within(point: Point, from: Point, to: Point) -> Bool {
  is_from_to(point.x, from.x, to.x) and is_from_to(point.y, from.y, to.y)
}

pub spec fn is_from_to(at: Length, from: Length, to: Length) -> Bool {
  min(from, to) <= at <= max(from, to)
}

// Whether that rectangle gets inside the solid, as it does for any path that crosses it.
pub spec fn Solid.is_near(self, from: Point, to: Point) -> Bool {
  min(from.x, to.x) < @right
    and max(from.x, to.x) > @left
    and min(from.y, to.y) < @top
    and max(from.y, to.y) > @bottom
}

// Where a path that crosses the solid first meets its surface, rounded toward the path's start.
pub fn Solid.contact(self, from: Point, to: Point) -> Point {
  claim if @is_near(from, to) { is_within(result, from, to) and (result != to or to == from) }
  claim if not @contains(from) and any along: Fraction { is_inside_at(self, from, to, along) } {
    @touches(result)
  }

  nearest = Point { x: from.x.clamp(@left, @right), y: from.y.clamp(@bottom, @top) }
  (dx, dy) = (to.x - from.x, to.y - from.y)
  (gap_x, gap_y) = ((nearest.x - from.x).abs(), (nearest.y - from.y).abs())
  if gap_x == 0 and gap_y == 0 { return from }

  // The path meets the solid when it has closed both gaps, so the later one decides.
  if gap_y == 0 or gap_x * dy.abs() > gap_y * dx.abs() {
    y = from.y + dy * gap_x / dx.abs()
    prove every along: Fraction {
      not is_inside_at(self, from, to, along) or @bottom <= y <= @top
    } by {
      if is_inside_at(self, from, to, along) {
        stays_between(@bottom, @top, from.y, to.y, gap_x, dx.abs(), along)
      }
    }

    Point { x: nearest.x, y }
  } else {
    x = from.x + dx * gap_y / dy.abs()
    prove every along: Fraction {
      not is_inside_at(self, from, to, along) or @left <= x <= @right
    } by {
      if is_inside_at(self, from, to, along) {
        stays_between(@left, @right, from.x, to.x, gap_y, dy.abs(), along)
      }
    }

    Point { x, y: nearest.y }
  }
}

// At `part / whole` of the way, a path has got between two faces, and it's still between them at
// the later point `inside`. So it hasn't left them yet, even when that's rounded toward its start.
proof fn stays_between(
  low: Length,
  high: Length,
  from: Length,
  to: Length,
  part: Int,
  whole: Int,
  inside: Fraction,
) {
  require low < high and part >= 0 and whole > 0
  require (from.clamp(low, high) - from).abs() * whole <= (to - from).abs() * part
  require part * inside.whole <= inside.part * whole and is_between_at(low, high, from, to, inside)
  claim low <= from + (to - from) * part / whole <= high
}
