import ./model { plain_ledges }
import ./samples { profile_of, small_towers, tower_through, two_steps }

fn widths(profile: Profile, grade: Grade) -> List<Int> {
  find_ledges(profile, grade).map(ledge => ledge.width())
}

test "level ledges are found from the ground up" {
  expect find_ledges(two_steps(), 0) == [
    Ledge { first: 1, last: 2, outer: Corner(200, 200), inner: Corner(80, 200) },
    Ledge { first: 3, last: 4, outer: Corner(80, 500), inner: Corner(40, 500) },
  ]
}

test "a slope is a ledge up to the grade, and no further" {
  sloped = profile_of([(200, 0), (200, 100), (100, 150), (0, 900)])
  expect widths(sloped, 50) == [100]
  expect widths(sloped, 49) == []
}

test "gentle edges in a row are one ledge" {
  expect widths(profile_of([(200, 0), (200, 99), (150, 99), (90, 110), (0, 900)]), 50) == [110]
}

test "the underside of an eave isn't a ledge, but a flat roof is" {
  expect widths(profile_of([(50, 0), (50, 300), (120, 300), (120, 400), (0, 400)]), 50) == [120]
}

// The ledges of a wall that's 200 out, and then goes through these reaches along one level.
fn widths_after(reaches: [Int]) -> List<Int> {
  widths(profile_of([(200, 0), (200, 200)].list() + reaches.map(x => (x, 200)) + [(0, 900)]), 50)
}

test "what's buried in the wall isn't part of a ledge" {
  expect widths_after([50, 120]) == [80]
  expect widths_after([50, 200]) == []
  expect widths_after([50, 250]) == []
}

test "a ledge is one ledge, however often it's gone over" {
  expect widths_after([50, 200, 50]) == [150]
  expect widths_after([100, 150, 50]) == [150]
  expect widths_after([120, 120, 50]) == [150]
}

test "a shelf with no thickness is a ledge" {
  expect widths_after([300, 200]) == [100]
  expect widths_after([50, 300, 120]) == [180]
}

test "every gentle edge is in a ledge" (seeds: List<Corner>, grade: Grade) {
  tower = tower_through(seeds)
  ledges = find_ledges(tower, grade)
  for i in 1..tower.corners.size {
    (from, to) = (tower.corners[i - 1], tower.corners[i])
    if from.y == to.y and doubles_back(tower, from.y) { continue }
    is_wanted = to.x < from.x and F64(to.y - from.y) * 100.0 / F64(from.x - to.x) <= F64(grade)
    expect ledges.any(ledge => ledge.first < i <= ledge.last) == is_wanted
  }
}

fn doubles_back(tower: Profile, y: Int) -> Bool {
  reaches = tower.corners.filter(corner => corner.y == y).map(corner => corner.x)
  Set.of(reaches).size < reaches.size or not (reaches.is_sorted() or reaches.reversed().is_sorted())
}

fn check_ledges(tower: Profile, grade: Grade) {
  expect find_ledges(tower, grade).map(ledge => ledge.surface(tower)) == plain_ledges(tower, grade)
}

test "the ledges are those of the plain model" (seeds: List<Corner>, grade: Grade) {
  check_ledges(tower_through(seeds), grade)
}

test "the ledges are those of the plain model, however a few corners double back" {
  for tower in small_towers(4) { check_ledges(tower, 50) }
}
