// A pen can't paint over anything, so this cuts away each line that a nearer spire hides.
import ../rules/profile { Profile }
import ./layers { Bounds, Layer, bounds_of }
import ./lines { Line, Point, length }
import ./mirror { mirror, right_of_axis, snapped_to_axis }
import ./silhouette { Silhouette, Span }
import ./tower

// A line that's shorter than this would only be a dot. On A3 it's under 0.1 mm for a tower of full
// height, and under 0.8 mm for the very shortest.
const shortest_line = 0.2

// A spire that's in front of the one being drawn.
data Cover { layer: Layer, bounds: Bounds }

// The lines that can be seen, for each generation. The layers go from back to front, and that
// decides the right half. The left half is its mirror image.
pub fn visible_lines(layers: [Layer], profile: Profile, is_carved: Bool) -> List<List<Line>> {
  silhouette = Silhouette(profile)
  plain = tower.pen_outline(profile)
  carved = plain + tower.carving(profile)
  bounds = bounds_of(layers, profile)

  var by_generation = List<List<Line>>(), on_left = List<List<Line>>()
  for i, layer in layers {
    while by_generation.size <= layer.generation {
      by_generation.push([])
      on_left.push([])
    }

    var covers = covers_of(i, layers, bounds)
    for line in if is_carved and layer.can_be_carved() { carved } else { plain } {
      placed = line.map(point => snapped_to_axis(layer.place(point)))
      var parts = visible_parts(placed, edit covers, silhouette)
      for edit part in parts {
        image = mirror(edit part)
        if length(part) < shortest_line { continue }
        by_generation[layer.generation].push(part)
        on_left[layer.generation].append(image)
      }
    }
  }

  // These come last, so that the pen doesn't have to cross the sheet after every line.
  for generation, lines in on_left { by_generation[generation].extend(lines) }

  by_generation
}

fn covers_of(index: Int, layers: [Layer], bounds: [Bounds]) -> List<Cover> {
  var covers = List<Cover>()
  for i in index + 1..layers.size {
    if bounds[i].touches(bounds[index]) {
      covers.push(Cover { layer: layers[i], bounds: bounds[i] })
    }
  }

  covers
}

// What can be seen of a line in the right half. Pieces that meet are kept as one line, so that the
// pen is lifted only where something is hidden.
fn visible_parts(line: [Point], edit covers: [Cover], silhouette: Silhouette) -> List<Line> {
  var parts = List<Line>(), is_pen_down = false
  for i in 1..line.size {
    (from, to) = (line[i - 1], line[i])
    spans = visible_spans(from, to, edit covers, silhouette)
    for span in spans {
      (start, end) = (from.toward(to, span.start), from.toward(to, span.end))
      if not is_pen_down or span.start > 0.0 { parts.push([snapped_to_axis(start)]) }
      parts[parts.size - 1].push(snapped_to_axis(end))
    }

    is_pen_down = spans.last()?.end == 1.0
  }

  // An outline ends where it began.
  if parts.size > 1 and is_pen_down and parts[0].first() == line.last() {
    last = parts.remove(parts.size - 1)
    parts[0] = last + parts[0][1..]
  }

  parts
}

// In a crowded cluster an edge may have a thousand covers. Those that hide it will probably hide
// the next edge too, so they're moved to the head of the list, and the search stops once nothing is
// left.
fn visible_spans(
  from: Point,
  to: Point,
  edit covers: [Cover],
  silhouette: Silhouette,
) -> List<Span> {
  edge = Bounds.around(from, to)
  var visible = right_of_axis(from, to), promoted = 0
  for i in 0..covers.size {
    if visible.is_empty() { break }
    if not covers[i].bounds.touches(edge) { continue }
    (start, end) = (covers[i].layer.unplace(from), covers[i].layer.unplace(to))
    if not silhouette.hide(start, end, edit visible) { continue }
    covers.swap(i, promoted)
    promoted += 1
  }

  visible
}
