// Turns the shaky trail of a pointer into a few clean corners.
import ./geometry { distance, distance_to_edge }
import ./profile { Corner }
import ./snapping { axis_snap, ground_snap }

// A wobble smaller than this is taken for an unsteady hand, and not for a moulding.
const wobble = 3.5

// A trail that rises or falls by less than this was meant to be level.
const level_rise = 8

// A flat roof that's drawn by hand may sag by this much.
const roof_sag = 50

// A trail that's still rising this far past the axis has only overshot it.
const longest_overshoot = 50

// What's drawn up the axis between two halves is a mast if it's taller than this.
const mast_height = 10

// A trail that gets no further than this from its start is only a click.
const shortest_stroke = 12

// Somewhere that the pointer has been, on either side of the axis, and perhaps off the pad.
pub data Spot { x: Int, y: Int }

// A trail may be drawn on either half, or on both. Whatever only strays across stops at the axis.
// One that's known to be a wall is never taken for a roof or a ledge.
pub fn read_trail(trail: [Spot], is_wall: Bool = false) -> List<Corner>? {
  shape = without_base(trail)
  side = side_of(shape)
  corners = trail.map(spot => Corner(spot.x * side, spot.y))
  start = try corners.first()
  if corners.all(corner => distance(corner, start) < F64(shortest_stroke)) { return none }

  // The other half may come first or last.
  facing = shape.map(spot => Spot { ..spot, x: spot.x * side })
  half = without_other_half(without_other_half(facing).reversed()).reversed()
  tidy(half.map(spot => Corner(spot.x, spot.y)), is_wall)
}

// If a trail goes over the top and on to draw the left half, this ends it at the axis.
fn without_other_half(trail: [Spot]) -> List<Spot> {
  last_out = trail.find_last_where(spot => spot.x > axis_snap) else return trail.list()
  over =
    last_out + (trail[last_out..].find_where(spot => spot.x < -axis_snap) else return trail.list())
  inside = trail[..over].find_last_where(spot => spot.x >= 0) else panic("it was on the right")
  (from, to, end) = (trail[inside], trail[inside + 1], trail[trail.size - 1])
  top = from.y + (to.y - from.y) * from.x / (from.x - to.x)

  // The other half of a dome comes down, and that of a sagging roof goes far out.
  is_half = end.y <= top or (end.x < -longest_overshoot and end.y <= top + roof_sag)
  if not is_half or top < trail[0].y - roof_sag { return trail.list() }

  has_mast = trail[inside + 1..over].any(spot => spot.y > top + mast_height)
  if has_mast { trail[..over].list() } else { trail[..=inside].list() + [Spot { x: 0, y: top }] }
}

// A line along the ground only closes the shape, if it comes first or last or gets to the axis.
// This cuts those out, and keeps the largest part that's left.
fn without_base(trail: [Spot]) -> List<Spot> {
  runs = trail.chunks_by(spot => spot.y <= ground_snap)
  if runs.size <= 1 { return trail.list() }

  var parts: List<List<Spot>> = [[]]
  for i, run in runs {
    lowest = run.map(spot => spot.y).min() else panic("no run is empty")
    meets_axis = run.any(spot => spot.x <= axis_snap) and run.any(spot => spot.x >= -axis_snap)
    if lowest <= ground_snap and (i == 0 or i == runs.size - 1 or meets_axis) {
      parts[parts.size - 1].push(Spot { ..run[0], y: lowest })
      parts.push([Spot { ..run[run.size - 1], y: lowest }])
    } else {
      parts[parts.size - 1].extend(run)
    }
  }

  parts.max_by(part => (bulk_of(part), part.size)) else panic("there's a part")
}

// About twice the area between a trail and the axis. A line along the axis has none.
fn bulk_of(trail: [Spot]) -> Int {
  var bulk = 0
  for i in 1..trail.size {
    (from, to) = (trail[i - 1], trail[i])
    bulk += (reach_of(from).abs() + reach_of(to).abs()) * (to.y - from.y).abs()
  }

  bulk
}

// How far out a spot is, to the left or right, or 0 if it's taken to be on the axis.
fn reach_of(spot: Spot) -> Int {
  if spot.x.abs() > axis_snap { spot.x } else { 0 }
}

// -1 for a trail that's mostly on the left, or else 1. What's along the axis only breaks a tie.
fn side_of(trail: [Spot]) -> Int {
  if (trail.sum(reach_of), trail.sum(spot => spot.x)) < (0, 0) { -1 } else { 1 }
}

// The result runs upward whichever way the trail was drawn. Where the trail dips, it stays level.
pub fn tidy(trail: [Corner], is_wall: Bool = false) -> List<Corner> {
  if trail.is_empty() { return [] }
  var rising = if runs_upward(trail, is_wall) { trail.list() } else { trail.reversed() }

  // If it ends by going down the axis, the outline stops at the top of that.
  if arrival_of(rising) is some(arrival) {
    top = arrival + (rising[arrival..].find_max_by(corner => corner.y) else panic("it arrives"))
    rising.truncate(innermost_from(top, rising) + 1)
  }

  // A waver doesn't lift a sagging roof above its outer end.
  eaves = rising[0].y
  if roof_end(rising) is some(end) and rising[end].y < eaves {
    if rising[..end].all(corner => corner.y < eaves + level_rise) {
      for i in 0..end { rising[i].y = eaves }
    }
  }

  // If it begins by coming down the axis, the outline starts from the bottom of that.
  on_axis = rising.find_where(corner => corner.x > axis_snap) else 0
  if rising[..on_axis].find_min_by(corner => corner.y) is some(bottom) {
    rising.remove_range(0, bottom)
  }

  for i in 1..rising.size { rising[i].y = max(rising[i].y, rising[i - 1].y) }

  // If it begins by running along the ground, the foot is where it leaves the ground.
  foot = rising.find_last_where(corner => corner.y <= ground_snap) else return simplified(rising)
  rising[foot].y = 0
  simplified(rising[foot..])
}

// A level trail is read from the outside in, so that it makes a ledge and not an eave.
fn runs_upward(trail: [Corner], is_wall: Bool) -> Bool {
  if is_wall { return trail[0].y <= trail[trail.size - 1].y }
  if roof_end(trail) is not none { return true }
  if roof_end(trail.reversed()) is not none { return false }

  rise = rise_of(trail)
  if rise.abs() < level_rise { trail[0].x >= trail[trail.size - 1].x } else { rise > 0 }
}

// Where a trail that starts off the axis gets to it for good, if that's high enough to be the top.
fn roof_end(trail: [Corner]) -> Int? {
  end = innermost_from(try arrival_of(trail), trail)
  if trail[0].x > axis_snap and trail[end].y >= trail[0].y - roof_sag { end } else { none }
}

// Where a trail that has been off the axis comes to it for the last time, if it ends there.
fn arrival_of(trail: [Corner]) -> Int? {
  arrival = 1 + try trail.find_last_where(corner => corner.x > axis_snap)
  if arrival < trail.size { arrival } else { none }
}

// The corner that's nearest the axis, from this one until the trail turns to run along the axis. A
// narrow roof may do all of its sagging on the way in.
fn innermost_from(index: Int, trail: [Corner]) -> Int {
  var innermost = index
  for i in index + 1..trail.size {
    (inward, rise) = (Int(trail[index].x) - trail[i].x, Int(trail[i].y) - trail[index].y)
    if rise.abs() >= level_rise + roof_sag * inward / axis_snap { break }
    if trail[i].x < trail[innermost].x { innermost = i }
  }

  innermost
}

// A trail may go back along the axis to any height. So what's drawn off the axis decides, unless
// that's only the flat roof under a mast.
fn rise_of(trail: [Corner]) -> Int {
  var off_axis = 0
  for i in 1..trail.size {
    if max(trail[i - 1].x, trail[i].x) > axis_snap { off_axis += Int(trail[i].y) - trail[i - 1].y }
  }

  overall = Int(trail[trail.size - 1].y) - trail[0].y
  if off_axis.abs() > min(overall.abs(), roof_sag) { off_axis } else { overall }
}

// The method of Ramer, Douglas and Peucker: keep the corner that strays furthest from the straight
// way, and do the same on either side of it.
fn simplified(corners: [Corner]) -> List<Corner> {
  if corners.size <= 2 { return corners.list() }
  (first, last) = (corners[0], corners[corners.size - 1])
  furthest = corners.find_max_by(corner => distance_to_edge(corner, first, last))
    else panic("there are corners")
  if distance_to_edge(corners[furthest], first, last) < wobble { return [first, last] }

  simplified(corners[..=furthest]) + simplified(corners[furthest..])[1..]
}
