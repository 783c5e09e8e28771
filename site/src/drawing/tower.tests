import ../rules/samples { profile_of, small_towers, tower_through, two_steps }
import ./lines { path_data }
import ./segments { Segment, covers, segments_of }

test "the outline is the profile and its mirror image, closed along the ground" {
  expect path_data([outline(profile_of([(100, 0), (60, 200), (0, 500)]))])
    == "M100 0L60 200L0 500L-60 200L-100 0L100 0"
}

test "a course spans the wall above each ledge" {
  expect path_data(courses(two_steps())) == "M-80 200L80 200M-40 500L40 500"
}

test "a sharp turn has a course, and a curve has none" {
  bent = profile_of([(100, 0), (100, 100), (90, 200), (0, 250)])
  expect path_data(courses(bent)) == "M-90 200L90 200"
}

test "ribs follow the walls, and break at the ledges" {
  expect path_data(ribs(two_steps())) == "M90 0L90 200M36 200L36 500M18 500L0 1000"
}

test "the pen draws an outline that never doubles back in one line" {
  expect pen_outline(two_steps()) == [outline(two_steps())]
}

test "the pen goes just once along a shelf, or a ledge that was drawn twice" {
  shelved = profile_of([(99, 0), (99, 200), (300, 200), (50, 200), (0, 900)])
  expect path_data(pen_outline(shelved))
    == "M99 0L99 200L300 200M99 200L50 200L0 900L-50 200L-300 200M-99 200L-99 0L99 0"

  retraced = profile_of([(200, 0), (200, 200), (50, 200), (200, 200), (50, 200), (0, 900)])
  expect path_data(pen_outline(retraced))
    == "M200 0L200 200L50 200L0 900L-50 200L-200 200L-200 0L200 0"
}

test "a fold inside the wall leaves no mark on the carving" {
  (wall, upper) = ([(200, 0), (200, 200)].list(), [(each(200, 120), 200), (0, 900)].list())
  expect carving(profile_of(wall + [(50, 200)] + upper)) == carving(profile_of(wall + upper))
}

test "a mast on the axis is drawn once, and has no ribs" {
  masted = profile_of([(200, 0), (0, 500), (0, 900)])
  expect path_data(pen_outline(masted)) == "M200 0L0 500L0 900M0 500L-200 0L200 0"
  expect path_data(ribs(masted)) == "M90 0L0 500"
}

// The outline has each piece of the profile that has sky on one side of it, and nothing else.
fn check_outline(profile: Profile) {
  right = profile.corners.map(corner => Point { x: F64(corner.x), y: F64(corner.y) })
  left = right.reversed().map(point => Point { ..point, x: -point.x })
  edges = segments_of(right + left + [right[0]])
  drawn = segments_of(outline(profile))
  for piece in (edges + drawn).flat_map(edge => edge.cut_by(edges)) {
    is_seen = is_along(piece, edges) and not is_buried(piece, edges)
    expect is_along(piece, drawn) == is_seen
  }
}

fn is_along(piece: Segment, edges: [Segment]) -> Bool {
  edges.any(edge => edge.passes_through(piece.at(0.5)))
}

fn is_buried(piece: Segment, edges: [Segment]) -> Bool {
  middle = piece.at(0.5)
  [-0.00001, 0.00001].all(step => {
    x = middle.x + step * (piece.to.y - piece.from.y) / piece.length()
    y = middle.y - step * (piece.to.x - piece.from.x) / piece.length()
    covers(edges, Point { x, y })
  })
}

test "the outline is just where the stone meets the sky" (seeds: List<Corner>) {
  check_outline(tower_through(seeds))
}

test "the outline is where stone meets sky, however a few corners double back" {
  for profile in small_towers(4) { check_outline(profile) }
}
