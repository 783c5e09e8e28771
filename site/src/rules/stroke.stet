// Turns the shaky trail of a pointer into a few clean corners.
import ./geometry { distance, distance_to_edge }
import ./profile { Corner }
import ./snapping { axis_snap }
import ./stroke/closing_lines { from_foot, without_axis_lines, without_ground_lines }
import ./stroke/halves { half_on, side_of }
import ./stroke/roofs { is_roof, level_rise, roof_sag, with_level_roof }
import ./stroke/trail { Spot }

// A wobble smaller than this is taken for an unsteady hand, and not for a moulding.
const wobble = 3.5

// A trail that gets no further than this from its start is only a click.
const shortest_stroke = 12

// A trail that's known to be a wall is never taken for a roof or a ledge.
pub fn read_trail(trail: [Spot], is_wall: Bool = false) -> List<Corner>? {
  shape = without_ground_lines(trail)
  side = side_of(shape)
  if is_click(trail, side) { return none }
  tidy(half_on(side, shape), is_wall)
}

// A click makes no stroke. What strays across the axis, or off the pad, doesn't count as moving.
fn is_click(trail: [Spot], side: Int) -> Bool {
  corners = trail.map(spot => Corner(spot.x * side, spot.y))
  corners.all(corner => distance(corner, corners[0]) < F64(shortest_stroke))
}

// The result runs upward whichever way the trail was drawn.
pub fn tidy(trail: [Corner], is_wall: Bool = false) -> List<Corner> {
  if trail.is_empty() { return [] }
  rising = if runs_upward(trail, is_wall) { trail.list() } else { trail.reversed() }
  open = without_axis_lines(rising)
  roofed = with_level_roof(open)
  level = without_dips(roofed)
  footed = from_foot(level)
  simplified(footed)
}

// An outline never turns downward, so where the trail dips, it stays level.
fn without_dips(take rising: List<Corner>) -> List<Corner> {
  for i in 1..rising.size { rising[i].y = max(rising[i].y, rising[i - 1].y) }

  rising
}

// A level trail is read from the outside in, so that it makes a ledge and not an eave.
fn runs_upward(trail: [Corner], is_wall: Bool) -> Bool {
  if is_wall { return trail[0].y <= trail[trail.size - 1].y }
  if is_roof(trail) { return true }
  if is_roof(trail.reversed()) { return false }

  rise = rise_of(trail)
  if rise.abs() < level_rise { trail[0].x >= trail[trail.size - 1].x } else { rise > 0 }
}

// A trail may go back along the axis to any height. So what's drawn off the axis decides, unless
// that's only the flat roof under a mast.
fn rise_of(trail: [Corner]) -> Int {
  var off_axis = 0
  for i in 1..trail.size {
    if max(trail[i - 1].x, trail[i].x) > axis_snap { off_axis += Int(trail[i].y) - trail[i - 1].y }
  }

  overall = Int(trail[trail.size - 1].y) - trail[0].y
  if off_axis.abs() > min(overall.abs(), roof_sag) { off_axis } else { overall }
}

// The method of Ramer, Douglas and Peucker: keep the corner that strays furthest from the straight
// way, and do the same on either side of it.
fn simplified(corners: [Corner]) -> List<Corner> {
  if corners.size <= 2 { return corners.list() }
  (first, last) = (corners[0], corners[corners.size - 1])
  furthest = corners.find_max_by(corner => distance_to_edge(corner, first, last))
    else panic("there are corners")
  if distance_to_edge(corners[furthest], first, last) < wobble { return [first, last] }

  simplified(corners[..=furthest]) + simplified(corners[furthest..])[1..]
}
