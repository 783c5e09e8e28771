// The lines of one tower, which every spire repeats at its own scale.
import ../rules/profile { Corner, Profile }
import ./lines { Line, Point, point_at }

// An edge that turns by less than this is part of a curve, and doesn't begin a new course.
const sharp_turn_degrees = 32.0

// How far out from the axis the ribs run, as a share of the tower's width.
const rib_share = 0.45

// The profile and its mirror image, once round and back to the start.
pub fn outline(profile: Profile) -> Line {
  right = unfolded(profile).map(point_at)
  left = right[..right.size - 1].reversed().map(point => point.mirrored())
  right + left + [right[0]]
}

// The corners that show. Any others on a level are in a fold, which is inside the wall.
fn unfolded(profile: Profile) -> List<Corner> {
  var corners = profile.corners.chunks_by(corner => corner.y).flat_map(level => {
    outermost = level.max_by(corner => corner.x) else panic("a level has corners")
    [level[0], outermost, level[level.size - 1]]
  })

  corners.dedup()
  corners
}

// The outline as a pen should draw it, without going over any part twice. It would do that
// along a shelf with no thickness, and where its two halves meet along the axis.
pub fn pen_outline(profile: Profile) -> List<Line> {
  points = outline(profile)
  var lines = List<Line>()

  // The ends of what's been drawn along the level that the pen is on.
  var left = points[0].x, right = points[0].x
  for i in 1..points.size {
    (from, to) = (points[i - 1], points[i])
    is_level = from.y == to.y
    start = if is_level { Point { ..to, x: to.x.clamp(left, right) } } else { from }
    left = if is_level { min(left, to.x) } else { to.x }
    right = if is_level { max(right, to.x) } else { to.x }

    runs_down_axis = from.x == 0.0 and to.x == 0.0 and to.y < from.y
    if start == to or runs_down_axis { continue }
    if lines.last()?.last() != start { lines.push([start]) }
    lines[lines.size - 1].push(to)
  }

  lines
}

// The courses and ribs on the tower's face.
pub fn carving(profile: Profile) -> List<Line> {
  right = ribs(profile)
  courses(profile) + right + right.map(rib => rib.map(point => point.mirrored()))
}

// A line across the tower at each level where its outline turns sharply. Where there's a ledge or
// an eave, it spans only the narrower part, since the outline has the rest.
fn courses(profile: Profile) -> List<Line> {
  corners = unfolded(profile)
  levels = corners.chunks_by(corner => corner.y)
  var lines = List<Line>()
  for i in 1..levels.size - 1 {
    (below, level, above) = (levels[i - 1], levels[i], levels[i + 1])
    narrowest = point_at(level.min_by(corner => corner.x) else panic("a level has corners"))
    is_sharp = level.size > 1 or turns_sharply(below[below.size - 1], level[0], above[0])
    if is_sharp and narrowest.x > 0.0 { lines.push([narrowest.mirrored(), narrowest]) }
  }

  lines
}

fn turns_sharply(from: Corner, at: Corner, to: Corner) -> Bool {
  (heading(from, at) - heading(at, to)).abs() > sharp_turn_degrees
}

fn heading(from: Corner, to: Corner) -> F64 {
  F64(to.y - from.y).atan2(F64(to.x - from.x)).to_degrees()
}

// A narrower copy of the profile, as the edge of a band that projects from the face. It skips the
// level edges, which the courses have drawn already, and those on the axis, which the outline has.
fn ribs(profile: Profile) -> List<Line> {
  corners = unfolded(profile)
  var lines = List<Line>()
  for i, corner in corners {
    before = corners[max(i - 1, 0)]
    if corner.y == before.y or (corner.x == 0 and before.x == 0) { lines.push([]) }
    lines[lines.size - 1].push(Point { x: F64(corner.x) * rib_share, y: F64(corner.y) })
  }

  lines.filter(line => line.size > 1)
}
