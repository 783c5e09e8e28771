// Turns the shaky trail of a pointer into a stroke, which is a few clean corners that run upward.
// The steps are in stroke/, with a file for each of the README's rules on reading a stroke.
// joins.stet and redraw.stet then put the stroke into the outline.
import ./geometry { distance, distance_to_edge }
import ./ledges { Grade }
import ./profile { Corner, Profile }
import ./stroke/closing_lines { from_foot, without_axis_lines, without_ground_lines }
import ./stroke/direction { from_lower_end, is_between_ledges, turned_upward }
import ./stroke/halves { half_on, side_of }
import ./stroke/roofs { with_level_roof }
import ./stroke/trail { Spot }

// A wobble smaller than this is taken for an unsteady hand, and not for a moulding.
const wobble = 3.5

// A trail that gets no further than this from its start is only a click.
const shortest_stroke = 12

// The stroke that this trail makes on this outline, or none if it's only a click.
pub fn read_trail(trail: [Spot], profile: Profile, grade: Grade) -> List<Corner>? {
  shape = without_ground_lines(trail)
  side = side_of(shape)
  if is_click(trail, side) { return none }

  half = half_on(side, shape)
  is_wall = is_between_ledges(trail, profile, grade)
  rising = if is_wall { from_lower_end(half) } else { turned_upward(half) }
  tidy(rising)
}

// What strays across the axis, or off the pad, doesn't count as moving.
fn is_click(trail: [Spot], side: Int) -> Bool {
  corners = trail.map(spot => Corner(spot.x * side, spot.y))
  corners.all(corner => distance(corner, corners[0]) < F64(shortest_stroke))
}

// Makes a stroke of one half of a trail, which has been turned to run upward.
pub fn tidy(rising: [Corner]) -> List<Corner> {
  unclosed = without_axis_lines(rising)
  roofed = with_level_roof(unclosed)
  undipped = without_dips(roofed)
  footed = from_foot(undipped)
  simplified(footed)
}

// An outline never turns downward, so where the trail dips, it stays level.
fn without_dips(take rising: List<Corner>) -> List<Corner> {
  for i in 1..rising.size { rising[i].y = max(rising[i].y, rising[i - 1].y) }

  rising
}

// The method of Ramer, Douglas and Peucker: keep the corner that strays furthest from the straight
// way, and do the same on either side of it.
fn simplified(corners: [Corner]) -> List<Corner> {
  if corners.size <= 2 { return corners.list() }
  (first, last) = (corners[0], corners[corners.size - 1])
  furthest = corners.find_max_by(corner => distance_to_edge(corner, first, last))
    else panic("there are corners")
  if distance_to_edge(corners[furthest], first, last) < wobble { return [first, last] }

  simplified(corners[..=furthest]) + simplified(corners[furthest..])[1..]
}
