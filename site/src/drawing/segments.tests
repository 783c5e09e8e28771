// Plain geometry for the model of hidden lines. It shares nothing with the bands and spans.
import ./lines { Point }

// Points that are nearer than this differ only by rounding.
pub const hair = 0.00000001

pub data Segment { from: Point, to: Point }

pub fn segments_of(line: [Point]) -> List<Segment> {
  List
    .filled_by(line.size - 1, i => Segment { from: line[i], to: line[i + 1] })
    .filter(segment => segment.length() > hair)
}

pub fn gap(a: Point, b: Point) -> F64 { (a.x - b.x).hypot(a.y - b.y) }

pub fn Segment.length(self) -> F64 { gap(@from, @to) }

pub fn Segment.at(self, share: F64) -> Point {
  Point { x: @from.x * (1.0 - share) + @to.x * share, y: @from.y * (1.0 - share) + @to.y * share }
}

// How far the point is to the left of the segment's line.
pub fn Segment.across(self, point: Point) -> F64 {
  ((@to.x - @from.x) * (point.y - @from.y) - (@to.y - @from.y) * (point.x - @from.x)) / @length()
}

// How far the point is along the segment's line.
fn Segment.along(self, point: Point) -> F64 {
  ((@to.x - @from.x) * (point.x - @from.x) + (@to.y - @from.y) * (point.y - @from.y)) / @length()
}

pub fn Segment.passes_through(self, point: Point) -> Bool {
  @is_near(Segment { from: point, to: point }) and @across(point).abs() < hair
}

// The boxes round the two segments meet.
pub fn Segment.is_near(self, other: Segment) -> Bool {
  min(@from.y, @to.y) <= max(other.from.y, other.to.y) + hair
    and min(other.from.y, other.to.y) <= max(@from.y, @to.y) + hair
    and min(@from.x, @to.x) <= max(other.from.x, other.to.x) + hair
    and min(other.from.x, other.to.x) <= max(@from.x, @to.x) + hair
}

// How far the two run along each other.
pub fn Segment.shared_length(self, other: Segment) -> F64 {
  if not @is_near(other) { return 0.0 }
  (long, short) = if @length() < other.length() { (other, self) } else { (self, other) }
  if long.across(short.from).abs() > hair or long.across(short.to).abs() > hair { return 0.0 }

  (a, b) = (long.along(short.from), long.along(short.to))
  max(0.0, min(max(a, b), long.length()) - max(min(a, b), 0.0))
}

// The segment's pieces, in order, once it's cut wherever one of these crosses it or ends on it.
pub fn Segment.cut_by(self, others: [Segment]) -> List<Segment> {
  var cuts: List<Point> = [@from, @to]
  for other in others {
    if not @is_near(other) { continue }
    cuts.extend([other.from, other.to])
    (a, b) = (@across(other.from), @across(other.to))
    if min(a, b) < -hair and max(a, b) > hair { cuts.push(other.at(a / (a - b))) }
  }

  segments_of(cuts.filter(point => @passes_through(point)).sorted_by(point => @along(point)))
}

// The point is on the closed outline, or a ray from it crosses that an odd number of times.
pub fn covers(outline: [Segment], point: Point) -> Bool {
  crossings = outline.count(edge => {
    (a, b) = (edge.from, edge.to)
    (a.y > point.y) != (b.y > point.y) and edge.at((point.y - a.y) / (b.y - a.y)).x > point.x
  })

  crossings % 2 == 1 or outline.any(edge => edge.passes_through(point))
}
