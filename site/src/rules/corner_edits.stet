// Exact changes to a profile, one corner at a time.
import ./geometry { distance, distance_to_edge }
import ./profile { Corner, Profile, max_height, min_foot, min_height }

// What a press on the outline has hold of. An edge is known by the corner that it leads up to.
pub type Hold = corner(Int) | edge(Int)

// The nearest corner that's within reach, or else the nearest edge.
pub fn hold_at(profile: Profile, at: Corner, within: F64) -> Hold? {
  corners = profile.corners
  nearest = try corners.find_min_by(corner => distance(corner, at))
  if distance(corners[nearest], at) <= within { return :corner(nearest) }

  gaps = List.filled_by(corners.size - 1, i => distance_to_edge(at, corners[i], corners[i + 1]))
  edge = try gaps.find_min_by(gap => gap)
  if gaps[edge] <= within { :edge(edge + 1) } else { none }
}

// Moves a corner as near to `to` as it can go. It stays between the heights of its neighbors, the
// foot stays on the ground, and the tip stays on the axis.
pub fn move_corner(profile: Profile, index: Int, to: Corner) -> Profile {
  require 0 <= index < profile.corners.size
  claim succeeds and result.corners.size == profile.corners.size
  claim if succeeds {
    every i in 0..profile.corners.size { i == index or result.corners[i] == profile.corners[i] }
  }

  // It goes all the way there, if that leaves a valid outline.
  claim every moved: Profile {
    if succeeds and has_moved(profile.corners, moved.corners, index, to) {
      result.corners[index] == to
    }
  }

  var corners = profile.corners
  corners[index] = if index == 0 {
    Corner(max(to.x, min_foot), 0)
  } else if index == corners.size - 1 {
    Corner(0, Int(to.y).clamp(max(corners[index - 1].y, min_height), max_height))
  } else {
    kept_between(to, corners[index - 1], corners[index + 1])
  }

  Profile(corners)
}

spec fn has_moved(before: [Corner], after: [Corner], index: Int, to: Corner) -> Bool {
  after.size == before.size and every i in 0..before.size {
    after[i] == if i == index { to } else { before[i] }
  }
}

// Bends the edge that leads up to corner number `index`. The new corner takes that number.
pub fn add_corner(profile: Profile, index: Int, at: Corner) -> Profile {
  var corners = profile.corners
  corners.insert(index, kept_between(at, corners[index - 1], corners[index]))
  Profile(corners)
}

// Only the foot may be on the ground.
fn kept_between(corner: Corner, below: Corner, above: Corner) -> Corner {
  Corner(corner.x, Int(corner.y).clamp(max(below.y, 1), above.y))
}

// A tower can't do without its foot or its tip.
pub fn can_remove_corner(profile: Profile, index: Int) -> Bool {
  0 < index < profile.corners.size - 1
}

pub fn remove_corner(profile: Profile, index: Int) -> Profile {
  require can_remove_corner(profile, index)

  var corners = profile.corners
  _ = corners.remove(index)
  Profile(corners)
}
