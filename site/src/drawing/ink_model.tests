// A slow model of what a pen should draw. It cuts every edge of every spire wherever it meets an
// outline in front, and casts a ray from each piece to find whether it can be seen.
import ../rules/profile { Profile }
import ./layers { Layer }
import ./lines { Line, Point }
import ./segments { Segment, covers, gap, hair, segments_of }
import ./tower

// Lengths may differ by this much, where the tower is up to 1,000 tall.
const tolerance = 0.001

// A whole stroke that's shorter than this may be left out.
const dot = 0.2

// A straight piece of ink, and how much of it the model has asked for.
data Mark { segment: Segment, generation: Int, offset: F64, wanted: F64 = 0.0 }

// A spire's outline, and the diagonal of the box round it.
data Shape { outline: List<Segment>, diagonal: Segment }

// On the axis and to its right, what can be seen of each spire is inked once, by its generation's
// pen, and nothing else is inked. The left half is the mirror image of that.
pub fn expect_right_ink(ink: [List<Line>], layers: [Layer], profile: Profile, is_carved: Bool) {
  var marks = marks_of(ink)
  expect_nothing_twice(marks)
  expect_mirrored(marks)
  marks =
    marks.flat_map(mark => right_of_axis(mark.segment).map(segment => Mark { ..mark, segment }))

  outline = tower.outline(profile)
  plain = without_repeats([outline])
  carved = without_repeats([outline].list() + tower.carving(profile))
  shapes = layers.map(layer => shape_of(outline.map(point => placed(point, layer))))
  for i, layer in layers {
    in_front = shapes[i + 1..].filter(shape => shape.diagonal.is_near(shapes[i].diagonal))
    for line in if is_carved and layer.scale >= 0.06 { carved } else { plain } {
      edges =
        line.map(edge => Segment { from: placed(edge.from, layer), to: placed(edge.to, layer) })
      expect_inked(edges, layer.generation, in_front, edit marks)
    }
  }

  for mark in marks {
    expect (mark.wanted - mark.segment.length()).abs() < tolerance
  }
}

// This looks at the ink alone, so it holds even if the model is wrong.
fn expect_nothing_twice(marks: [Mark]) {
  for i, mark in marks {
    for other in marks[i + 1..] {
      if other.offset > mark.offset + tolerance { break }
      expect mark.segment.shared_length(other.segment) < tolerance
    }
  }
}

// So does this. Every line has its mirror image, in the same generation.
fn expect_mirrored(take marks: List<Mark>) {
  for Mark { segment, generation, .. } in copy marks {
    (from, to) = (segment.from, segment.to)
    image = Segment { from: Point { ..from, x: -from.x }, to: Point { ..to, x: -to.x } }
    expect (ink_along(image, generation, edit marks) - image.length()).abs() < tolerance
  }
}

// What lies on the axis counts too.
fn right_of_axis(edge: Segment) -> List<Segment> {
  axis = Segment { from: Point { x: 0.0, y: -1.0 }, to: Point { x: 0.0, y: 4000.0 } }
  edge.cut_by([axis]).filter(piece => piece.at(0.5).x > -hair)
}

fn expect_inked(line: [Segment], generation: Int, in_front: [Shape], edit marks: [Mark]) {
  // How long the unbroken run without ink is, that ends at `pen`.
  var left_out = 0.0, pen = Point { x: 0.0, y: 0.0 }
  for piece in line.flat_map(edge => pieces_seen(edge, in_front)) {
    inked = ink_along(piece, generation, edit marks)
    if inked > tolerance {
      expect (inked - piece.length()).abs() < tolerance
      left_out = 0.0
    } else {
      is_unbroken =
        gap(pen, piece.from) < hair and not in_front.any(shape => covers(shape.outline, pen))
      left_out = piece.length() + if is_unbroken { left_out } else { 0.0 }
      expect left_out < dot + tolerance
    }

    pen = piece.to
  }
}

fn pieces_seen(edge: Segment, in_front: [Shape]) -> List<Segment> {
  var pieces = right_of_axis(edge)
  for shape in in_front {
    if pieces.is_empty() { break }
    if not shape.diagonal.is_near(edge) { continue }
    pieces = pieces.flat_map(piece => piece.cut_by(shape.outline))
    pieces.retain(piece => not covers(shape.outline, piece.at(0.5)))
  }

  pieces
}

// How much of this generation's ink lies along the piece. That much of it is noted as wanted.
fn ink_along(piece: Segment, generation: Int, edit marks: [Mark]) -> F64 {
  offset = offset_of(piece)
  first = marks.partition_point(mark => mark.offset < offset - tolerance)
  var inked = 0.0
  for edit mark in marks[first..] {
    if mark.offset > offset + tolerance { break }
    if mark.generation != generation { continue }
    shared = mark.segment.shared_length(piece)
    mark.wanted += shared
    inked += shared
  }

  inked
}

// Sorting by offset brings together the marks that are in line with each other.
fn marks_of(ink: [List<Line>]) -> List<Mark> {
  var marks = List<Mark>()
  for generation, lines in ink {
    for segment in lines.flat_map(line => segments_of(line)) {
      marks.push(Mark { segment, generation, offset: offset_of(segment) })
    }
  }

  marks.sorted_by(mark => mark.offset)
}

// How far the segment's line passes from a point that's off to one side.
fn offset_of(segment: Segment) -> F64 { segment.across(Point { x: -1234.5, y: -67.8 }).abs() }

// The lines' edges, less each part that an earlier edge has been over. Where the pen has to
// jump to the next, that begins another line.
fn without_repeats(lines: [Line]) -> List<List<Segment>> {
  edges = lines.flat_map(line => segments_of(line))
  var kept = List<List<Segment>>(), drawn = List<Segment>()
  for line in lines {
    kept.push([])
    for piece in segments_of(line).flat_map(edge => edge.cut_by(edges)) {
      if drawn.any(other => other.passes_through(piece.at(0.5))) { continue }
      if drawn.last() is some(last) and gap(last.to, piece.from) > hair { kept.push([]) }
      kept[kept.size - 1].push(piece)
      drawn.push(piece)
    }
  }

  kept
}

fn placed(point: Point, layer: Layer) -> Point {
  taller = F64(layer.stretch) / 100.0
  Point { x: layer.x + layer.scale * point.x, y: layer.y + taller * layer.scale * point.y }
}

fn shape_of(outline: [Point]) -> Shape {
  var from = outline[0], to = outline[0]
  for point in outline {
    from = Point { x: min(from.x, point.x), y: min(from.y, point.y) }
    to = Point { x: max(to.x, point.x), y: max(to.y, point.y) }
  }

  Shape { outline: segments_of(outline), diagonal: Segment { from, to } }
}
