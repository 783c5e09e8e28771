// An outline runs upward, but a trail may be drawn either way. This decides which end is its start.
import ../joins { joins_of }
import ../ledges { Grade }
import ../profile { Corner, Profile }
import ../snapping { axis_snap }
import ./roofs { is_roof, level_rise, roof_sag }
import ./trail { Spot }

// The pointer went down by one ledge and came up by another, so what it drew is a wall.
//
// These joins only decide which way the trail is read, and needn't be the ones that are made.
// `fitted` finds those from the tidied stroke, whose ends may be elsewhere.
pub fn is_between_ledges(trail: [Spot], profile: Profile, grade: Grade) -> Bool {
  [first, .., last] = trail else return false
  ends = [first, last].map(spot => Corner(spot.x.abs(), spot.y)).sorted_by(corner => corner.y)
  joins = joins_of(ends[0], ends[1], profile, grade)
  joins.lower is not none and joins.upper is not none
}

// A wall starts at its lower end, however little it rises.
pub fn from_lower_end(wall: [Corner]) -> List<Corner> {
  if wall[0].y <= wall[wall.size - 1].y { wall.list() } else { wall.reversed() }
}

// Any other trail goes by its shape.
pub fn turned_upward(trail: [Corner]) -> List<Corner> {
  if runs_upward(trail) { trail.list() } else { trail.reversed() }
}

fn runs_upward(trail: [Corner]) -> Bool {
  [first, .., last] = trail else return true

  // A roof ends on the axis, even if it sags.
  if is_roof(trail) { return true }
  if is_roof(trail.reversed()) { return false }

  // A level trail is read from the outside in, so that it makes a ledge and not an eave.
  rise = rise_of(trail)
  if rise.abs() < level_rise { first.x >= last.x } else { rise > 0 }
}

// A closing line may go back along the axis to any height, so a trail's ends can mislead, and it's
// what's drawn off the axis that counts. But if that's level enough to be a roof, and the ends
// differ by at least as much, it's a roof under a mast. Then the ends are right, and its sag isn't.
fn rise_of(trail: [Corner]) -> Int {
  var off_axis = 0
  for i in 1..trail.size {
    if max(trail[i - 1].x, trail[i].x) > axis_snap { off_axis += Int(trail[i].y) - trail[i - 1].y }
  }

  end_to_end = Int(trail[trail.size - 1].y) - trail[0].y
  is_roof_under_mast = off_axis.abs() <= roof_sag and off_axis.abs() <= end_to_end.abs()
  if is_roof_under_mast { end_to_end } else { off_axis }
}
