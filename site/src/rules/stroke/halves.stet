// A trail may be drawn on either half, or on both. One half is kept, as if it had been drawn alone.
import ../profile { Corner }
import ../snapping { axis_snap }
import ./roofs { roof_sag }
import ./trail { Spot }

// A trail that's still rising this far past the axis has only overshot it.
const longest_overshoot = 50

// What's drawn up the axis between the two halves is a mast if it's taller than this.
const mast_height = 10

// -1 for a trail that's mostly on the left, or else 1. What's along the axis only breaks a tie.
pub fn side_of(trail: [Spot]) -> Int {
  if (trail.sum(spot => spot.reach()), trail.sum(spot => spot.x)) < (0, 0) { -1 } else { 1 }
}

// The half that's on this side, as if it were on the right. What only strays across the axis stops
// there, since no corner can be beyond it.
pub fn half_on(side: Int, trail: [Spot]) -> List<Corner> {
  facing = trail.map(spot => Spot { ..spot, x: spot.x * side })
  ended = until_left_half(facing)
  after_left_half(ended).map(spot => Corner(spot.x, spot.y))
}

// If a trail goes over the top and on to draw the left half, this ends it at the axis.
fn until_left_half(trail: [Spot]) -> List<Spot> {
  last_out = trail.find_last_where(spot => spot.x > axis_snap) else return trail.list()
  over =
    last_out + (trail[last_out..].find_where(spot => spot.x < -axis_snap) else return trail.list())
  inside = trail[..over].find_last_where(spot => spot.x >= 0) else panic("it was on the right")
  (from, to, end) = (trail[inside], trail[inside + 1], trail[trail.size - 1])
  top = from.y + (to.y - from.y) * from.x / (from.x - to.x)

  // The other half of a dome comes down, and that of a sagging roof goes far out.
  is_half = end.y <= top or (end.x < -longest_overshoot and end.y <= top + roof_sag)
  is_top = top >= trail[0].y - roof_sag
  if not (is_half and is_top) { return trail.list() }

  has_mast = trail[inside + 1..over].any(spot => spot.y > top + mast_height)
  if has_mast { trail[..over].list() } else { trail[..=inside].list() + [Spot { x: 0, y: top }] }
}

// A left half that's drawn first is found by the same rule, reading the trail backward.
fn after_left_half(trail: [Spot]) -> List<Spot> { until_left_half(trail.reversed()).reversed() }
