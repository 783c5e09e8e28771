// The README's rules for ledges and seats, worked out slowly and without the code's help.
import ./profile { Corner, Profile }
import ./seats { Sizes }

// `x` and `y` are in hundredths, and `size` is in percent.
pub data PlainSeat { x: Int, y: Int, size: Int, leans: Bool }

// The outline as it's seen against the sky. It comes to each level, goes out as far as it ever
// does there, and leaves.
fn skyline(profile: Profile) -> List<Corner> {
  var seen = List<Corner>()
  for level in profile.corners.chunks_by(corner => corner.y) {
    outermost = level.max_by(corner => corner.x) else panic("a level has corners")
    for corner in [level[0], outermost, level[level.size - 1]] {
      if seen.last() != corner { seen.push(corner) }
    }
  }

  seen
}

// Each ledge's corners, from the outside in.
pub fn plain_ledges(profile: Profile, grade: Int) -> List<List<Corner>> {
  seen = skyline(profile)
  var runs: List<List<Corner>> = [[seen[0]]]
  for i in 1..seen.size {
    (run, rise) = (F64(seen[i - 1].x - seen[i].x), F64(seen[i].y - seen[i - 1].y))
    if run <= 0.0 or rise * 100.0 / run > F64(grade) { runs.push([]) }
    runs[runs.size - 1].push(seen[i])
  }

  runs.filter(corners => corners.size > 1)
}

pub fn plain_foot(profile: Profile) -> Int {
  base = profile.corners.filter(corner => corner.y <= 5)
  base.map(corner => Int(corner.x)).max() else panic("a tower stands on the ground")
}

pub fn plain_seats(profile: Profile, grade: Int, sizes: Sizes, lean: Int) -> List<PlainSeat> {
  foot = plain_foot(profile)
  plain_ledges(profile, grade).filter_map(ledge => {
    (outer, inner) = (100 * Int(ledge[0].x), 100 * Int(ledge[ledge.size - 1].x))
    x = (outer + inner) / 2
    if is_cramped(x, ledge, skyline(profile)) { return none }
    for size in reverse Int(sizes.smallest)..=sizes.largest {
      outer_edge = x + foot * size
      if outer_edge <= outer {
        return some(PlainSeat { x, y: ground_at(outer_edge, ledge), size, leans: false })
      }

      base = 2 * foot * size
      inner_edge = outer - base
      if inner_edge >= 0 and (inner - inner_edge) * 100 <= lean * base {
        return some(PlainSeat { x: outer - base / 2, y: 100 * ledge[0].y, size, leans: true })
      }
    }

    none
  })
}

fn ground_at(x: Int, ledge: [Corner]) -> Int {
  next = ledge.find_where(corner => corner.x * 100 < x) else panic("that's not over the ledge")
  (outer, inner) = (ledge[next - 1], ledge[next])
  (outer.y * (x - inner.x * 100) + inner.y * (outer.x * 100 - x)) / (outer.x - inner.x)
}

// Goes up the skyline from the ledge to a ceiling that's 10 above its surface at `x`, and sees
// whether it gets as far out as `x` on the way. Heights are multiplied by `run`, to keep them
// exact.
fn is_cramped(x: Int, ledge: [Corner], seen: [Corner]) -> Bool {
  next = ledge.find_where(corner => corner.x * 100 < x) else panic("that's not over the ledge")
  (outer, inner) = (ledge[next - 1], ledge[next])
  run = 100 * (outer.x - inner.x)
  ceiling = (inner.y + 10) * run - (inner.y - outer.y) * (x - inner.x * 100)

  last_tread = seen.find_last_where(corner => corner == ledge[ledge.size - 2])
    else panic("that ledge isn't seen")
  for i in last_tread + 2..seen.size {
    (low, high) = (seen[i - 1], seen[i])
    (under, over) = (ceiling - low.y * run, high.y * run - ceiling)
    if under <= 0 { return false }
    if over >= 0 {
      return 100 * (low.x * over + high.x * under) > x * (over + under)
    }

    if high.x * 100 >= x { return true }
  }

  false
}
