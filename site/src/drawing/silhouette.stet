// Finds the parts of a straight edge that a spire covers.
//
// A profile never turns downward, so a spire's silhouette is a stack of level bands. Each is
// convex, and so covers at most one span of any edge.
import ../rules/profile { Profile }
import ./lines { Point, point_at }

// A line that lies right on a silhouette's rim counts as covered, as a ledge is by a bud's base.
// Otherwise the pen would draw it twice.
const rim = 0.0000001

// `reach` is half its width at the bottom, and `flare` is what that gains for each unit of height.
data Band { bottom: F64, top: F64, reach: F64, flare: F64 }

// Part of an edge, where 0 is the edge's start and 1 is its end.
pub data Span { start: F64, end: F64 }

pub const whole_edge = Span { start: 0.0, end: 1.0 }

pub type Silhouette { bands: List<Band> }

pub fn Silhouette.new(profile: Profile) -> Silhouette {
  var bands = List<Band>()
  for i in 1..profile.corners.size {
    (low, high) = (point_at(profile.corners[i - 1]), point_at(profile.corners[i]))
    if low.y < high.y {
      flare = (high.x - low.x) / (high.y - low.y)
      bands.push(Band { bottom: low.y, top: high.y, reach: low.x, flare })
    } else if high.x < low.x and profile.corners[i - 2].y == profile.corners[i].y {
      // This may be a shelf with no thickness, which still covers a line that lies along it.
      bands.push(Band { bottom: low.y, top: low.y, reach: low.x, flare: 0.0 })
    }
  }

  Silhouette { bands }
}

// Takes what the silhouette covers out of an edge's visible spans, and returns whether that was
// anything. The edge is given in the profile's own units.
pub fn Silhouette.hide(self, from: Point, to: Point, edit visible: List<Span>) -> Bool {
  (low, high) = (min(from.y, to.y) - rim, max(from.y, to.y) + rim)
  var has_hidden = false
  for i in @bands.partition_point(band => band.top < low)..@bands.size {
    if @bands[i].bottom > high { break }
    if cut_out(edit visible, @bands[i].covered(from, to)) { has_hidden = true }
  }

  has_hidden
}

fn Band.covered(self, from: Point, to: Point) -> Span {
  (from_reach, to_reach) = (@reach_at(from.y), @reach_at(to.y))
  var span = whole_edge
  span.keep_inside(from.y - @bottom, to.y - @bottom)
  span.keep_inside(@top - from.y, @top - to.y)
  span.keep_inside(from_reach - from.x, to_reach - to.x)
  span.keep_inside(from_reach + from.x, to_reach + to.x)
  if span.start >= span.end { return span }

  // Where a very flat side meets the top or the bottom, their rims overlap far beyond the corner.
  widest = max(@reach, @reach_at(@top))
  span.keep_inside(widest - from.x, widest - to.x)
  span.keep_inside(widest + from.x, widest + to.x)
  span
}

fn Band.reach_at(self, y: F64) -> F64 { @reach + (y - @bottom) * @flare }

// Trims the span to one side of a band, given how far inside that side the edge's two ends are.
fn Span.keep_inside(edit self, start_depth: F64, end_depth: F64) {
  (at_start, at_end) = (start_depth + rim, end_depth + rim)
  if at_start < 0.0 and at_end < 0.0 {
    @end = 0.0
  } else if at_start < 0.0 {
    @start = max(@start, at_start / (at_start - at_end))
  } else if at_end < 0.0 {
    @end = min(@end, at_start / (at_start - at_end))
  }
}

// Takes `hidden` out of the spans, and returns whether it overlapped any.
fn cut_out(edit spans: List<Span>, hidden: Span) -> Bool {
  if not spans.any(span => max(span.start, hidden.start) < min(span.end, hidden.end)) {
    return false
  }

  var left = List<Span>()
  for span in spans {
    if span.start < hidden.start { left.push(Span { ..span, end: min(span.end, hidden.start) }) }
    if span.end > hidden.end {
      left.push(Span { ..span, start: max(span.start, hidden.end) })
    }
  }

  spans = left
  true
}
