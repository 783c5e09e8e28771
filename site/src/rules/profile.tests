import ./samples { profile_of, tower_through }

test "a profile knows its foot, its height and its widest reach" {
  flared = profile_of([(100, 0), (150, 300), (0, 800)])
  expect (flared.foot(), flared.height(), flared.reach()) == (100, 800, 150)
}

test "an outline that isn't a tower is refused, with the reason" {
  expect profile_of([]) fails Flaw.too_short
  expect profile_of([(100, 0), (0, 99)]) fails Flaw.too_short
  expect profile_of([(9, 0), (0, 500)]) fails Flaw.no_foot
  expect profile_of([(40, 0), (240, 0), (0, 500)]) fails Flaw.no_foot
  expect profile_of([(100, 1), (0, 500)]) fails Flaw.no_foot
  expect profile_of([(100, 0), (1, 500)]) fails Flaw.no_tip
  expect profile_of([(100, 0), (90, 300), (50, 299), (0, 500)]) fails Flaw.turns_downward
}

test "an outline holds up to 300 corners" {
  wall = List.filled_by(300, i => Corner(50, i))
  expect Profile(wall[..299].list() + [Corner(0, 500)]).corners.size == 300
  expect Profile(wall + [Corner(0, 500)]) fails Flaw.too_detailed
}

test "no corner is beyond a tower's reach or above its height" (seeds: List<Corner>) {
  tower = tower_through(seeds)
  expect tower.corners.all(corner => corner.x <= tower.reach() and corner.y <= tower.height())
}

expect Corner(-5, 2000) == Corner { x: 0, y: 1000 }
