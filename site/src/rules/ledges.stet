// Finds the ledges and gentle slopes of a profile.
import ./profile { Corner, Profile }

// How far a slope rises for each 100 that it runs inward.
pub type Grade = Int where 0 <= it <= 1000

// The part of a profile from corner number `first` to corner number `last`.
pub data Ledge { first: Int, last: Int, outer: Corner, inner: Corner }

pub fn Ledge.width(self) -> Int { Int(@outer.x) - @inner.x }

// The corners that the ledge's surface runs through, without any where the outline doubles back.
pub fn Ledge.surface(self, profile: Profile) -> List<Corner> {
  profile.corners[@first..=@last].chunks_by(corner => corner.y).flat_map(level => {
    (entry, exit) = (level[0], level[level.size - 1])
    if entry == exit { [entry] } else { [entry, exit] }
  })
}

pub spec fn lies_on(ledge: Ledge, corners: [Corner]) -> Bool {
  0 <= ledge.first < ledge.last < corners.size
    and ledge.outer == corners[ledge.first]
    and ledge.inner == corners[ledge.last]
}

// The ledge is a whole run of this outline's treads, and ends further in than it began.
pub spec fn is_ledge_of(ledge: Ledge, corners: [Corner], grade: Int) -> Bool {
  lies_on(ledge, corners)
    and ledge.inner.x < ledge.outer.x
    and ledge.outer.y <= ledge.inner.y
    and every edge in ledge.first..ledge.last { is_tread(edge, corners, grade) }
    and not is_tread(ledge.first - 1, corners, grade)
    and not is_tread(ledge.last, corners, grade)
}

// An edge is known here by the corner that it starts from. One that rises is a tread if it runs
// inward at the grade or less. Along one level an outline can double back, and all that shows of
// that from above is the way in from its outermost corner to where it leaves the level. So there,
// the treads are the edges that come after that corner, whichever way they run.
pub spec fn is_tread(edge: Int, corners: [Corner], grade: Int) -> Bool {
  if edge < 0 or edge + 1 >= corners.size { return false }
  (from, to) = (corners[edge], corners[edge + 1])
  if from.y != to.y {
    return to.x < from.x and (to.y - from.y) * 100 <= grade * (from.x - to.x)
  }

  any i in 0..=edge { corners[i].y == from.y and is_outermost(corners[i], corners) }
}

spec fn is_outermost(corner: Corner, corners: [Corner]) -> Bool {
  every other in corners { other.y != corner.y or other.x <= corner.x }
}

// All of the ledge's width is ground that a bud could stand on. This knows nothing of treads.
pub spec fn is_in_the_open(ledge: Ledge, corners: [Corner], grade: Int) -> Bool {
  lies_on(ledge, corners) and every x in Int(ledge.inner.x)..ledge.outer.x {
    any edge in ledge.first..ledge.last { is_open_ground(edge, x, corners, grade) }
  }
}

// From `x` to `x + 1` the edge faces upward, is gentle enough, and has no wall standing on it.
pub spec fn is_open_ground(edge: Int, x: Int, corners: [Corner], grade: Int) -> Bool {
  if edge < 0 or edge + 1 >= corners.size { return false }
  (from, to) = (corners[edge], corners[edge + 1])
  to.x <= x < from.x
    and (to.y - from.y) * 100 <= grade * (from.x - to.x)
    and every wall in edge + 1..corners.size - 1 {
      if corners[wall].y == from.y < corners[wall + 1].y { corners[wall].x <= x }
    }
}

// All of the lower ledge is under the upper one's level, but perhaps for the very top of a slope.
pub spec fn is_below(lower: Ledge, upper: Ledge, corners: [Corner]) -> Bool {
  lies_on(lower, corners)
    and corners[lower.last - 1].y < upper.outer.y
    and lower.inner.y <= upper.outer.y
}

pub fn is_gentle(from: Corner, to: Corner, grade: Grade) -> Bool {
  run = Int(from.x) - to.x
  rise = Int(to.y) - from.y
  run > 0 and rise * 100 <= grade * run
}

// How far out the corners go at the height `y`.
fn reach_at(y: Int, corners: [Corner]) -> Int {
  claim every corner in corners { corner.y != y or corner.x <= result }
  claim result == 0 or any corner in corners { corner.y == y and corner.x == result }

  var reach = 0
  for corner in corners {
    if corner.y == y { reach = max(reach, corner.x) }
  }

  reach
}

fn carries_ledge_on(edge: Int, corners: [Corner], grade: Grade) -> Bool {
  require 0 <= edge < corners.size - 1
  claim result == is_tread(edge, corners, grade)

  (from, to) = (corners[edge], corners[edge + 1])
  if from.y != to.y { return is_gentle(from, to, grade) }
  reach = reach_at(from.y, corners)
  corners[..=edge].any(corner => corner.y == from.y and corner.x == reach)
}

// Lists the ledges from the ground up. Treads that follow each other make one ledge.
pub fn find_ledges(profile: Profile, grade: Grade) -> List<Ledge> {
  claim every ledge in result { is_ledge_of(ledge, profile.corners, grade) }
  claim every ledge: Ledge {
    if is_ledge_of(ledge, profile.corners, grade) { result.has(ledge) }
  }

  // No two ledges share so much as a corner.
  claim every i in 1..result.size { result[i - 1].last < result[i].first }

  // Nor do two lie in one place, and no part of one is inside the wall.
  claim every later in 0..result.size {
    every earlier in 0..later { is_below(result[earlier], result[later], profile.corners) }
  }

  claim every ledge in result { is_in_the_open(ledge, profile.corners, grade) }

  corners = profile.corners
  var ledges = List<Ledge>(), first = 0
  for last in 0..corners.size {
    invariant 0 <= first <= last and not is_tread(first - 1, corners, grade)
    invariant every edge in first..last { is_tread(edge, corners, grade) }
    invariant every ledge: Ledge {
      if is_ledge_of(ledge, corners, grade) and ledge.last < last { ledges.has(ledge) }
    }

    if last + 1 < corners.size and carries_ledge_on(last, corners, grade) { continue }
    if corners[last].x < corners[first].x {
      ledge = Ledge { first, last, outer: corners[first], inner: corners[last] }
      proof ledge_is_in_the_open(ledge, profile, grade)
      ledges.push(ledge)
    }

    first = last + 1
  }

  ledges
}

// Wherever a ledge passes over `x` for the last time, nothing is left to bury it.
proof fn ledge_is_in_the_open(ledge: Ledge, profile: Profile, grade: Grade) {
  require is_ledge_of(ledge, profile.corners, grade)
  claim is_in_the_open(ledge, profile.corners, grade)

  prove every x in Int(ledge.inner.x)..ledge.outer.x {
    any edge in ledge.first..ledge.last { is_open_ground(edge, x, profile.corners, grade) }
  } by {
    spec crossing = last_crossing(x, ledge.first, ledge.last, profile.corners)
    prove is_tread(crossing, profile.corners, grade)
    prove is_open_ground(crossing, x, profile.corners, grade)
  }
}

// The last edge between these corners that starts further out than `x`.
pub spec fn last_crossing(x: Int, first: Int, last: Int, corners: [Corner]) -> Int {
  require 0 <= first < last < corners.size and corners[last].x <= x < corners[first].x
  claim first <= result < last and corners[result].x > x
  claim every i in result + 1..=last { corners[i].x <= x }

  if corners[last - 1].x > x { last - 1 } else { last_crossing(x, first, last - 1, corners) }
}
