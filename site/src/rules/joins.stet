// A hand is never exact, so a stroke that ends by a ledge's corner is taken to end at that corner.
import ./geometry { squared_distance }
import ./ledges { Grade, Ledge, find_ledges, is_gentle, is_ledge_of }
import ./profile { Corner, Profile, max_height }
import ./snapping { axis_snap, ground_snap }

// How far an end may be from the corner, in a straight line.
const near = 12

// The ledge whose inner end a stroke starts from, and the one whose outer end it rises to.
pub data Joins { lower: Ledge?, upper: Ledge? }

// The README's numbers are written out in the claims, so that a slip in the code's own limits can't
// change them too. An end that makes a new foot or tip is by no ledge.
spec fn starts_by(ledge: Ledge, start: Corner, corners: [Corner], grade: Int) -> Bool {
  is_ledge_of(ledge, corners, grade) and start.y > 12 and gap(start, ledge.inner) <= 12 * 12
}

spec fn ends_by(ledge: Ledge, end: Corner, corners: [Corner], grade: Int) -> Bool {
  is_ledge_of(ledge, corners, grade)
    and end.y > 12
    and end.x > 10
    and gap(end, ledge.outer) <= 12 * 12
}

// The square of the distance.
spec fn gap(a: Corner, b: Corner) -> Int { (a.x - b.x) * (a.x - b.x) + (a.y - b.y) * (a.y - b.y) }

// Of the ledges that a stroke's lower end is by, the nearest. In a tie, it's the one that leaves
// more of the outline.
fn ledge_left(start: Corner, profile: Profile, grade: Grade) -> Ledge? {
  claim if result is some(ledge) { starts_by(ledge, start, profile.corners, grade) }
  claim every other: Ledge {
    if starts_by(other, start, profile.corners, grade) {
      result is some(ledge) and gap(start, ledge.inner) <= gap(start, other.inner)
    }
  }

  if start.y <= ground_snap { return none }
  near_ones = find_ledges(profile, grade).filter(ledge => is_near(start, ledge.inner))
  near_ones.min_by(ledge => (squared_distance(start, ledge.inner), -ledge.last))
}

// The same for its upper end.
fn ledge_reached(end: Corner, profile: Profile, grade: Grade) -> Ledge? {
  claim if result is some(ledge) { ends_by(ledge, end, profile.corners, grade) }
  claim every other: Ledge {
    if ends_by(other, end, profile.corners, grade) {
      result is some(ledge) and gap(end, ledge.outer) <= gap(end, other.outer)
    }
  }

  if end.y <= ground_snap or end.x <= axis_snap { return none }
  near_ones = find_ledges(profile, grade).filter(ledge => is_near(end, ledge.outer))
  near_ones.min_by(ledge => squared_distance(end, ledge.outer))
}

// `start` is a stroke's lower end, and `end` is its upper one.
pub fn joins_of(start: Corner, end: Corner, profile: Profile, grade: Grade) -> Joins {
  // Each end is joined to its nearest ledge. If those are out of order, just one end is.
  spec nearest = Joins {
    lower: ledge_left(start, profile, grade),
    upper: ledge_reached(end, profile, grade),
  }

  claim if nearest.lower is some(left)
      and nearest.upper is some(reached)
      and left.last >= reached.first {
    result == Joins { ..nearest, upper: none } or result == Joins { ..nearest, lower: none }
  } else {
    result == nearest
  }

  lower = ledge_left(start, profile, grade)
  upper = ledge_reached(end, profile, grade)

  // A stroke can't both leave a narrow ledge and rise to it, so the nearer corner wins.
  if lower is some(left) and upper is some(reached) and left.last >= reached.first {
    is_start_nearer = squared_distance(start, left.inner) <= squared_distance(end, reached.outer)
    return if is_start_nearer { Joins { lower, upper: none } } else { Joins { lower: none, upper } }
  }

  Joins { lower, upper }
}

// A stroke's corners as they'll be in the outline, and the ledges that they're joined to. The old
// outline has to be cut at those very ledges, so the two are handed on together.
pub data Fitted { fresh: List<Corner>, joins: Joins }

// The stroke, which runs upward, with its ends moved to the ledges that it's joined to. The rest of
// it is kept between their levels.
pub fn fitted(drawn: [Corner], profile: Profile, grade: Grade) -> Fitted {
  require drawn.size > 0
  claim result.joins == joins_of(drawn[0], drawn[drawn.size - 1], profile, grade)
  claim result.fresh.size > 0
  claim if result.joins.lower is some(lower) { result.fresh[0] == lower.inner }
  claim if result.joins.upper is some(upper) { result.fresh[result.fresh.size - 1] == upper.outer }
  claim if result.joins.lower is none and result.joins.upper is none { result.fresh == drawn }

  (start, end) = (drawn[0], drawn[drawn.size - 1])
  joins = joins_of(start, end, profile, grade)
  Joins { lower, upper } = joins
  if lower is none and upper is none { return Fitted { fresh: drawn.list(), joins } }

  // A level roof stays level, so all of it goes to the ledge's height.
  floor = lower?.inner.y else 0
  is_roof = end.x <= axis_snap and end.y == start.y
  ceiling = upper?.outer.y else if is_roof { floor } else { max_height }

  // A waver by the corner would widen the ledge, or cover some of it.
  var middle = List<Corner>()
  for i in 1..drawn.size - 1 {
    corner = drawn[i]
    if lower?.inner is some(inner) and is_waver(inner, corner, grade) { continue }
    if upper?.outer is some(outer) and is_waver(corner, outer, grade) { continue }
    middle.push(kept_within(corner, floor, ceiling))
  }

  first = lower?.inner else kept_within(start, floor, ceiling)
  last = upper?.outer else kept_within(end, floor, ceiling)
  Fitted { fresh: [first].list() + middle + [last], joins }
}

fn kept_within(corner: Corner, floor: Int, ceiling: Int) -> Corner {
  Corner(corner.x, Int(corner.y).clamp(floor, ceiling))
}

// The way from one corner to the next is short, and is no part of a wall.
fn is_waver(from: Corner, to: Corner, grade: Grade) -> Bool {
  is_near(from, to) and (to.y <= from.y or is_gentle(from, to, grade))
}

fn is_near(a: Corner, b: Corner) -> Bool { squared_distance(a, b) <= near * near }
