import ./cluster { Growth }
import ./profile { Corner, Profile }
import ./seats { Sizes }

// Positions on the pad, as (x, y).
pub type Places = List<(Int, Int)>

// The grade of 30°, which is the steepest ledge unless that's been changed.
pub const usual_grade = 58

pub const sides_only = Growth {
  generations: 2,
  grade: 0,
  sizes: Sizes { smallest: 5, largest: 60 },
  lean: 0,
  bud_height: 100,
  has_front_buds: false,
}

pub fn corners_at(positions: [(Int, Int)]) -> List<Corner> {
  positions.map(((x, y)) => Corner { x, y })
}

pub fn profile_of(positions: [(Int, Int)]) -> Profile { Profile(corners_at(positions)) }

// Its base is 400 wide. It has a ledge of 120 at a height of 200, and one of 40 at 500.
pub const two_steps_corners: Places = [
  (200, 0), (200, 200), (80, 200), (80, 500), (40, 500), (0, 1000),
]

pub fn two_steps() -> Profile { profile_of(two_steps_corners) }

// Its base is 480 wide. Its ledges are each 40 wide, and end 240, 200 and 160 out.
pub const three_steps_corners: Places = [
  (240, 0), (240, 160), (200, 160), (200, 330), (160, 330), (160, 500), (120, 500), (100, 680),
  (60, 830), (0, 960),
]

pub fn three_steps() -> Profile { profile_of(three_steps_corners) }

// Its seats are 150 and 60 out, so a bud of 40% on the upper one has a seat on the center line.
pub fn meeting_cousins() -> Profile {
  profile_of([(50, 0), (200, 200), (100, 200), (100, 500), (20, 500), (0, 900)])
}

// Makes a tower out of any corners, for tests with generated inputs. Those lean toward small
// numbers, so they're scattered over the whole pad, on few enough levels that some share one.
pub fn tower_through(seeds: [Corner]) -> Profile {
  middle =
    seeds.first_items(12).map(seed => Corner(seed.x * 97 % 361, max(1, seed.y * 7 % 11 * 90)))
  foot = Corner(10 + seeds.sum(seed => Int(seed.x)) * 31 % 200, 0)
  Profile([foot].list() + middle.sorted_by(corner => corner.y) + [Corner(0, 900)])
}

// A tower with a band of slits and folds, where each corner is up to 7 above the one before.
pub fn slit_tower(seeds: [Corner]) -> Profile {
  var corners: List<Corner> = [Corner(10, 0)], y = 100
  for seed in seeds.first_items(12) {
    y += seed.y * 5 % 8
    corners.push(Corner(seed.x * 7 % 12 * 15, y))
  }

  Profile(corners + [Corner(0, 900)])
}

// Every tower with this many corners between its foot and its tip, where each has one of four
// reaches, and is level with the one before, a little above it or far above it.
pub fn small_towers(corner_count: Int) -> List<Profile> {
  reaches = [0, 50, 120, 200]
  var outlines = reaches.map(x => [Corner(100, 0), Corner(x, 100)].list())
  for _ in 1..corner_count {
    var longer = List<List<Corner>>()
    for outline in outlines {
      y = outline[outline.size - 1].y
      for x in reaches {
        for rise in [0, 20, 150] { longer.push(outline + [Corner(x, y + rise)]) }
      }
    }

    outlines = longer
  }

  outlines.map(outline => Profile(outline + [Corner(0, 800)]))
}
