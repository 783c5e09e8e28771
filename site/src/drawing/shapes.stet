// Spires that have the same stretch are drawn from the same shapes, on the pad and in the
// elevation. A transform can't do the stretching, since it would stretch the lines' thickness too.
import ../rules/spire { Stretch }
import ./layers { height_factor }
import ./lines { Line, Point, path_data }

// For each of these stretches, the path that the main tower's lines make at that stretch.
pub fn shapes_for(stretches: Set<Stretch>, lines: [Line]) -> Map<Stretch, Text> {
  Map.of(
    stretches.keys(),
    stretch => (stretch, path_data(lines.map(line => stretched(line, stretch)))),
  )
}

fn stretched(line: [Point], stretch: Stretch) -> Line {
  factor = height_factor(stretch)
  line.map(point => Point { ..point, y: point.y * factor })
}
