// Replaces a stretch of a profile with a new stroke.
import ./profile { Corner, Profile }

// The old outline is cut this far above and below a stroke, and joined to its ends.
pub const join_gap = 12

// A stroke that ends this near the axis is taken to touch it.
pub const snap = 10

// The stroke, which runs upward, becomes the outline at the heights that it covers. If it ends on
// the axis, that's the tower's new tip. This fails if what's left wouldn't be a tower.
pub fn redraw(profile: Profile, stroke: [Corner]) -> Profile {
  require stroke.size > 0
  spec start = stroke[0]
  spec end = stroke[stroke.size - 1]

  // A correction never costs someone the rest of their outline. The README's numbers are written
  // out, so that a slip in the code's own limits can't change the claims too.
  claim if succeeds {
    every corner in profile.corners {
      if corner.y < start.y - 12 or (corner.y > end.y + 12 and end.x > 10) {
        result.corners.has(corner)
      }
    }
  }

  claim if succeeds {
    every corner in stroke { result.corners.has(corner) }
  }

  // Nothing is left of the stretch that was drawn over, nor of what was above a new tip.
  claim if succeeds {
    every corner in result.corners {
      if corner.y >= start.y and (corner.y <= end.y or end.x <= 10) {
        stroke.has(corner) or corner == Corner { x: 0, y: end.y }
      }
    }
  }

  Profile(part_below(profile, stroke[0]) + stroke + part_above(profile, stroke[stroke.size - 1]))
}

fn part_below(profile: Profile, start: Corner) -> List<Corner> {
  if start.y == 0 { return [] }
  cut = start.y - join_gap
  if cut <= 0 { return [Corner(start.x, 0)] }

  var kept = profile.corners.filter(corner => corner.y < cut)
  if kept.size < profile.corners.size {
    kept.push(crossing(profile.corners[kept.size - 1], profile.corners[kept.size], cut))
  }

  kept
}

fn part_above(profile: Profile, end: Corner) -> List<Corner> {
  if end.x == 0 { return [] }
  cut = end.y + join_gap
  if end.x <= snap or cut >= profile.height() { return [Corner(0, end.y)] }

  kept = profile.corners.filter(corner => corner.y > cut)
  first = profile.corners.size - kept.size
  [crossing(profile.corners[first - 1], profile.corners[first], cut)].list() + kept
}

// Where a rising edge passes the height `y`.
fn crossing(from: Corner, to: Corner, y: Int) -> Corner {
  Corner(from.x + (to.x - from.x) * (y - from.y) / (to.y - from.y), y)
}
