// Replaces a part of a profile with a new stroke.
import ./joins { fitted, joins_of }
import ./ledges { Grade }
import ./profile { Corner, Profile }
import ./snapping { axis_snap, ground_snap }

// Where a stroke doesn't end at a ledge, the old outline is cut this far off, and joined to it.
const join_gap = 12

// A stroke that's too high to make a new foot has to have some of the old outline under the cut.
expect join_gap <= ground_snap

// The stroke, which runs upward, becomes the outline at the heights that it covers. If it ends on
// the axis, that's the tower's new tip. This fails if what's left wouldn't be a tower.
pub fn redraw(profile: Profile, drawn: [Corner], grade: Grade) -> Profile {
  require drawn.size > 0
  spec joins = joins_of(drawn[0], drawn[drawn.size - 1], profile, grade)
  spec stroke = fitted(drawn, profile, grade).fresh
  spec start = stroke[0]
  spec end = stroke[stroke.size - 1]

  // A correction never costs someone the rest of their outline. The README's numbers are written
  // out, so that a slip in the code's own limits can't change the claims too.
  claim if succeeds {
    every corner in profile.corners {
      if corner.y < start.y - 12 or (corner.y > end.y + 12 and end.x > 10) {
        result.corners.has(corner)
      }
    }
  }

  // Nor does it disturb a ledge that it's joined to, or anything beyond that.
  claim if succeeds and joins.lower is some(ledge) {
    ledge.last < result.corners.size
      and every i in 0..=ledge.last { result.corners[i] == profile.corners[i] }
  }

  claim if succeeds and joins.upper is some(ledge) {
    added = result.corners.size - profile.corners.size
    ledge.first + added >= 0 and every i in ledge.first..profile.corners.size {
      result.corners[i + added] == profile.corners[i]
    }
  }

  claim if succeeds {
    every corner in stroke { result.corners.has(corner) }
  }

  // Nothing is left of the part that was drawn over, nor of what was above a new tip.
  claim if succeeds {
    every corner in result.corners {
      is_past_start = if joins.lower is none { corner.y >= start.y } else { corner.y > start.y }
      is_before_end = if joins.upper is none {
        corner.y <= end.y or end.x <= 10
      } else {
        corner.y < end.y
      }

      if is_past_start and is_before_end {
        stroke.has(corner) or corner == Corner { x: 0, y: end.y }
      }
    }
  }

  fit = fitted(drawn, profile, grade)
  below = match fit.joins.lower {
    some(ledge) => profile.corners[..ledge.last].list()
    none => part_below(profile, fit.fresh[0])
  }

  above = match fit.joins.upper {
    some(ledge) => profile.corners[ledge.first + 1..].list()
    none => part_above(profile, fit.fresh[fit.fresh.size - 1])
  }

  Profile(below + fit.fresh + above)
}

fn part_below(profile: Profile, start: Corner) -> List<Corner> {
  if start.y == 0 { return [] }
  if start.y <= ground_snap { return [Corner(start.x, 0)] }

  cut = start.y - join_gap
  var kept = profile.corners.filter(corner => corner.y < cut)
  if kept.size < profile.corners.size {
    kept.push(crossing(profile.corners[kept.size - 1], profile.corners[kept.size], cut))
  }

  kept
}

fn part_above(profile: Profile, end: Corner) -> List<Corner> {
  if end.x == 0 { return [] }
  cut = end.y + join_gap
  if end.x <= axis_snap or cut >= profile.height() { return [Corner(0, end.y)] }

  kept = profile.corners.filter(corner => corner.y > cut)
  first = profile.corners.size - kept.size
  [crossing(profile.corners[first - 1], profile.corners[first], cut)].list() + kept
}

// Where a rising edge passes the height `y`.
fn crossing(from: Corner, to: Corner, y: Int) -> Corner {
  Corner(from.x + (to.x - from.x) * (y - from.y) / (to.y - from.y), y)
}
