// Finds whether there's room above the middle of a ledge for a bud to stand.
import ./ledges { Grade, Ledge, find_ledges, is_ledge_of, last_crossing, lies_on }
import ./profile { Corner, Profile }

const min_headroom = 10

// None of the tower's stone is less than 10 units straight above the ledge's surface at its middle.
// The README's number is written out, so that a slip in the code's own can't change the claims too.
pub spec fn is_clear_above(ledge: Ledge, corners: [Corner]) -> Bool {
  if not lies_on(ledge, corners) or ledge.outer.x <= ledge.inner.x { return false }
  middle = ledge.outer.x + ledge.inner.x
  tread = last_crossing(middle / 2, ledge.first, ledge.last, corners)
  (outer, inner) = (corners[tread], corners[tread + 1])

  // The surface is `surface / run` high at the middle.
  run = 2 * (outer.x - inner.x)
  surface = outer.y * (middle - 2 * inner.x) + inner.y * (2 * outer.x - middle)
  every edge in ledge.last..corners.size - 1 {
    stays_above(corners[edge], corners[edge + 1], middle, surface + 10 * run, run)
  }
}

// Every point of the edge that's as far out as `middle / 2` is at least `height / per` high.
spec fn stays_above(from: Corner, to: Corner, middle: Int, height: Int, per: Int) -> Bool {
  every done: Size {
    every left: Size { is_above(from, to, done, left, middle, height, per) }
  }
}

// That holds for the point that's `done` steps along the edge, with `left` more to go.
spec fn is_above(
  from: Corner,
  to: Corner,
  done: Int,
  left: Int,
  middle: Int,
  height: Int,
  per: Int,
) -> Bool {
  if 2 * (from.x * left + to.x * done) >= middle * (done + left) {
    (from.y * left + to.y * done) * per >= height * (done + left)
  }
}

// The ledges that have no headroom, whether or not they're wide enough for a bud.
pub fn cramped_ledges(profile: Profile, grade: Grade) -> List<Ledge> {
  spec corners = profile.corners
  claim every ledge in result {
    is_ledge_of(ledge, corners, grade) and not is_clear_above(ledge, corners)
  }

  claim every ledge: Ledge {
    if is_ledge_of(ledge, corners, grade) { result.has(ledge) or is_clear_above(ledge, corners) }
  }

  ledges = find_ledges(profile, grade)
  var cramped = List<Ledge>()
  for at, ledge in ledges {
    invariant every i in 0..at { cramped.has(ledges[i]) or is_clear_above(ledges[i], corners) }

    if not has_headroom(ledge, profile) { cramped.push(ledge) }
  }

  cramped
}

// This works in whole numbers, so it's exact. `middle` is in halves of a unit.
pub fn has_headroom(ledge: Ledge, profile: Profile) -> Bool {
  proved require lies_on(ledge, profile.corners) and ledge.inner.x < ledge.outer.x
  claim result == is_clear_above(ledge, profile.corners)

  corners = profile.corners
  middle = Int(ledge.outer.x) + ledge.inner.x
  var tread = ledge.last - 1
  while 2 * corners[tread].x <= middle { tread -= 1 }

  (surface, run) = height_as_fraction(middle, corners[tread + 1], corners[tread])
  for edge in ledge.last..corners.size - 1 {
    if comes_under(corners[edge], corners[edge + 1], middle, surface + min_headroom * run, run) {
      return false
    }
  }

  true
}

// The edge gets as far out as `middle / 2` before it's `height / per` high.
fn comes_under(from: Corner, to: Corner, middle: Int, height: Int, per: Int) -> Bool {
  proved require from.y <= to.y and per > 0
  claim result == not stays_above(from, to, middle, height, per)

  if 2 * from.x >= middle {
    prove is_above(from, to, 0, 1, middle, height, per) == (from.y * per >= height)
    return from.y * per < height
  }

  if 2 * to.x < middle { return false }

  (underside, run) = height_as_fraction(middle, from, to)
  prove is_above(from, to, middle - 2 * from.x, 2 * to.x - middle, middle, height, per)
    == (underside * per >= height * run)
  underside * per < height * run
}

// How high an edge is at `middle / 2`, as the top and bottom of a fraction.
fn height_as_fraction(middle: Int, inner: Corner, outer: Corner) -> (Int, Int) {
  run = 2 * (outer.x - inner.x)
  (inner.y * run + (outer.y - inner.y) * (middle - 2 * inner.x), run)
}
