// Finds whether there's room above the middle of a ledge for a bud to stand.
import ./ledges { Ledge, last_crossing, lies_on }
import ./profile { Corner }

// None of the tower's stone is less than 10 units straight above the ledge's surface at its middle.
// The README's number is written out, so that a slip in the code's own can't change the claims too.
pub spec fn is_clear_above(ledge: Ledge, corners: [Corner]) -> Bool {
  if not lies_on(ledge, corners) or ledge.outer.x <= ledge.inner.x { return false }
  middle = ledge.outer.x + ledge.inner.x
  tread = last_crossing(middle / 2, ledge.first, ledge.last, corners)
  (outer, inner) = (corners[tread], corners[tread + 1])

  // The surface is `surface / run` high at the middle.
  run = 2 * (outer.x - inner.x)
  surface = outer.y * (middle - 2 * inner.x) + inner.y * (2 * outer.x - middle)
  every edge in ledge.last..corners.size - 1 {
    stays_above(corners[edge], corners[edge + 1], middle, surface + 10 * run, run)
  }
}

// Every point of the edge that's as far out as `middle / 2` is at least `height / per` high. A point
// is `done` steps along the edge, with `left` more to go.
spec fn stays_above(from: Corner, to: Corner, middle: Int, height: Int, per: Int) -> Bool {
  every done: Int {
    every left: Int {
      steps = done + left
      if done >= 0 and left >= 0 and 2 * (from.x * left + to.x * done) >= middle * steps {
        (from.y * left + to.y * done) * per >= height * steps
      }
    }
  }
}
