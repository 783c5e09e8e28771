// The pen's lines are worked out for the right half of the picture, and then mirrored.
import ./lines { Line, Point }
import ./silhouette { Span, whole_edge }

// A point that's this near the axis is only off it by rounding.
const hair = 0.000000001

pub fn snapped_to_axis(point: Point) -> Point {
  if point.x.abs() < hair { Point { ..point, x: 0.0 } } else { point }
}

// The part of an edge that's on the axis or to its right, if there is one.
pub fn right_of_axis(from: Point, to: Point) -> List<Span> {
  if min(from.x, to.x) >= 0.0 { return [whole_edge] }
  if max(from.x, to.x) <= 0.0 { return [] }

  crossing = from.x / (from.x - to.x)
  [
    if from.x < 0.0 {
      Span { start: crossing, end: 1.0 }
    } else {
      Span { start: 0.0, end: crossing }
    },
  ]
}

// Carries a line of the right half on into its mirror image, if the two meet end to end, so that
// the pen isn't lifted at the axis. Returns the rest of that image.
pub fn mirror(edit line: Line) -> List<Line> {
  var image = line.reversed().map(point => point.mirrored())

  // A course, or the ground, runs straight across.
  if line[0].x == 0.0 and line[0].y == line[1].y {
    _ = line.remove(0)
    image[image.size - 1] = line[0]
  }

  var rest = off_axis(image)
  if rest.first()?.first() == line.last() {
    line.extend(rest.remove(0)[1..])
  } else if rest.last()?.last() == line.first() {
    line = rest.remove(rest.size - 1) + line[1..]
  }

  rest
}

// An edge that lies on the axis is its own mirror image, and mustn't be drawn twice.
fn off_axis(line: [Point]) -> List<Line> {
  var parts = List<Line>()
  for i, point in line {
    if i == 0 or (line[i - 1].x == 0.0 and point.x == 0.0) { parts.push([]) }
    parts[parts.size - 1].push(point)
  }

  parts.filter(part => part.size > 1)
}
