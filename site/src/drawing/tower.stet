// The lines of one tower, which every spire repeats at its own scale.
import ../rules/profile { Corner, Profile }
import ./lines { Line, Point, point_at }

// An edge that turns by less than this is part of a curve, and doesn't begin a new course.
const sharp_turn_degrees = 32.0

// How far out from the axis the ribs run, as a share of the tower's width.
const rib_share = 0.45

// The profile and its mirror image, once round and back to the start.
pub fn outline(profile: Profile) -> Line {
  right = profile.corners.map(point_at)
  left = right[..right.size - 1].reversed().map(point => point.mirrored())
  right + left + [right[0]]
}

// The courses and ribs on the tower's face.
pub fn carving(profile: Profile) -> List<Line> {
  right = ribs(profile)
  courses(profile) + right + right.map(rib => rib.map(point => point.mirrored()))
}

// A line across the tower at each level where its outline turns sharply. Where there's a ledge or
// an eave, it spans only the narrower part, since the outline has the rest.
fn courses(profile: Profile) -> List<Line> {
  levels = profile.corners.chunks_by(corner => corner.y)
  var lines = List<Line>()
  for i in 1..levels.size - 1 {
    (below, level, above) = (levels[i - 1], levels[i], levels[i + 1])
    narrowest = point_at(level.min_by(corner => corner.x) else continue)
    is_sharp = level.size > 1 or turns_sharply(below[below.size - 1], level[0], above[0])
    if is_sharp and narrowest.x > 0.0 { lines.push([narrowest.mirrored(), narrowest]) }
  }

  lines
}

fn turns_sharply(from: Corner, at: Corner, to: Corner) -> Bool {
  (heading(from, at) - heading(at, to)).abs() > sharp_turn_degrees
}

fn heading(from: Corner, to: Corner) -> F64 {
  F64(to.y - from.y).atan2(F64(to.x - from.x)).to_degrees()
}

// A narrower copy of the profile, as the edge of a band that projects from the face. It skips the
// level edges, which the courses have drawn already.
fn ribs(profile: Profile) -> List<Line> {
  var lines = List<Line>()
  for i, corner in profile.corners {
    if i == 0 or corner.y == profile.corners[i - 1].y { lines.push([]) }
    lines[lines.size - 1].push(Point { x: F64(corner.x) * rib_share, y: F64(corner.y) })
  }

  lines.filter(line => line.size > 1)
}
