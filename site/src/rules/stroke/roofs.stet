// A trail that runs in to the axis makes a new top, even if it sags a little on the way.
import ../profile { Corner }
import ../snapping { axis_snap }

// A flat roof that's drawn by hand may sag by this much.
pub const roof_sag = 50

// A trail that rises or falls by less than this was meant to be level.
pub const level_rise = 8

// Its end on the axis is high enough to be the top.
pub fn is_roof(trail: [Corner]) -> Bool { roof_end(trail) is not none }

// A roof that sags is level with its outer end, and a mere waver doesn't lift it above that.
pub fn with_level_roof(take rising: List<Corner>) -> List<Corner> {
  end = roof_end(rising) else return rising
  eaves = rising[0].y
  if rising[end].y < eaves and rising[..end].all(corner => corner.y < eaves + level_rise) {
    for i in 0..end { rising[i].y = eaves }
  }

  rising
}

// Where a trail that starts off the axis gets to it for good, if that's high enough to be the top.
fn roof_end(trail: [Corner]) -> Int? {
  end = innermost_from(try arrival_of(trail), trail)
  if trail[0].x > axis_snap and trail[end].y >= trail[0].y - roof_sag { end } else { none }
}

// Where a trail that has been off the axis comes to it for the last time, if it ends there.
pub fn arrival_of(trail: [Corner]) -> Int? {
  arrival = 1 + try trail.find_last_where(corner => corner.x > axis_snap)
  if arrival < trail.size { arrival } else { none }
}

// A trail that counts as on the axis may still have `axis_snap` to go. This follows it in from one
// of its corners until it turns to run along the axis, and gives the corner that gets nearest.
pub fn innermost_from(index: Int, trail: [Corner]) -> Int {
  var innermost = index
  for i in index + 1..trail.size {
    if runs_along_axis(trail[index], trail[i]) { break }
    if trail[i].x < trail[innermost].x { innermost = i }
  }

  innermost
}

// The way is too steep to be the last of a roof. The narrowest roof does all of its sagging within
// `axis_snap` of the axis, so that's the steepest that one can be, apart from a waver.
fn runs_along_axis(from: Corner, to: Corner) -> Bool {
  (inward, rise) = (Int(from.x) - to.x, Int(to.y) - from.y)
  steepest_sag = roof_sag * inward / axis_snap
  rise.abs() >= steepest_sag + level_rise
}
