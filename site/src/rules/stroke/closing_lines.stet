// A line along the ground or the axis that only closes a shape makes no difference.
//
// Lines on the ground are cut out first of all, or they'd sway which half is kept and which way is
// up. The foot, and the lines on the axis, can only be found once the trail runs upward.
import ../profile { Corner }
import ../snapping { axis_snap, ground_snap }
import ./roofs { arrival_of, innermost_from }
import ./trail { Spot }

// A line along the ground only closes the shape, if it comes first or last or gets to the axis.
// This cuts those out, and keeps the part that takes in the most stone.
pub fn without_ground_lines(trail: [Spot]) -> List<Spot> {
  runs = trail.chunks_by(spot => is_on_ground(spot.y))
  if runs.size <= 1 { return trail.list() }

  var parts: List<List<Spot>> = [[]]
  for i, run in runs {
    lowest = run.map(spot => spot.y).min() else panic("no run is empty")
    meets_axis = run.any(spot => spot.x <= axis_snap) and run.any(spot => spot.x >= -axis_snap)
    if is_on_ground(lowest) and (i == 0 or i == runs.size - 1 or meets_axis) {
      parts[parts.size - 1].push(Spot { ..run[0], y: lowest })
      parts.push([Spot { ..run[run.size - 1], y: lowest }])
    } else {
      parts[parts.size - 1].extend(run)
    }
  }

  parts.max_by(part => (bulk_of(part), part.size)) else panic("there's a part")
}

// If a trail that never dips begins on the ground, its foot is where it leaves the ground.
pub fn from_foot(take rising: List<Corner>) -> List<Corner> {
  foot = rising.find_last_where(corner => is_on_ground(corner.y)) else return rising
  rising.remove_range(0, foot)
  rising[0].y = 0
  rising
}

fn is_on_ground(y: Int) -> Bool { y <= ground_snap }

// About twice the area between a trail and the axis. A line along the axis has none.
fn bulk_of(trail: [Spot]) -> Int {
  var bulk = 0
  for i in 1..trail.size {
    (from, to) = (trail[i - 1], trail[i])
    bulk += (from.reach().abs() + to.reach().abs()) * (to.y - from.y).abs()
  }

  bulk
}

// Leaves out a line down the axis at either end. One that goes up past the tip is a mast.
pub fn without_axis_lines(rising: [Corner]) -> List<Corner> {
  rising[start_of(rising)..end_of(rising)].list()
}

// If a trail begins by coming down the axis, the outline starts from the bottom of that.
fn start_of(rising: [Corner]) -> Int {
  departure = rising.find_where(corner => corner.x > axis_snap) else return 0
  rising[..departure].find_min_by(corner => corner.y) else 0
}

// If it ends by going down the axis, the outline stops just after the top of that.
fn end_of(rising: [Corner]) -> Int {
  arrival = arrival_of(rising) else return rising.size
  top = arrival + (rising[arrival..].find_max_by(corner => corner.y) else panic("it arrives"))
  innermost_from(top, rising) + 1
}
