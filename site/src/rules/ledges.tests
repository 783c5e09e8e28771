import ./samples { profile_of, tower_through, two_steps }

fn widths(profile: Profile, grade: Grade) -> List<Int> {
  find_ledges(profile, grade).map(ledge => ledge.width())
}

test "level ledges are found from the ground up" {
  expect find_ledges(two_steps(), 0) == [
    Ledge { first: 1, last: 2, outer: Corner(200, 200), inner: Corner(80, 200) },
    Ledge { first: 3, last: 4, outer: Corner(80, 500), inner: Corner(40, 500) },
  ]
}

test "a slope is a ledge up to the grade, and no further" {
  sloped = profile_of([(200, 0), (200, 100), (100, 150), (0, 900)])
  expect widths(sloped, 50) == [100]
  expect widths(sloped, 49) == []
}

test "gentle edges in a row are one ledge" {
  expect widths(profile_of([(200, 0), (200, 99), (150, 99), (90, 110), (0, 900)]), 50) == [110]
}

test "the underside of an eave isn't a ledge, but a flat roof is" {
  expect widths(profile_of([(50, 0), (50, 300), (120, 300), (120, 400), (0, 400)]), 50) == [120]
}

test "every gentle edge is in a ledge" (seeds: List<Corner>, grade: Grade) {
  tower = tower_through(seeds)
  ledges = find_ledges(tower, grade)
  for i in 1..tower.corners.size {
    (from, to) = (tower.corners[i - 1], tower.corners[i])
    is_wanted = to.x < from.x and F64(to.y - from.y) * 100.0 / F64(from.x - to.x) <= F64(grade)
    expect ledges.any(ledge => ledge.first < i <= ledge.last) == is_wanted
  }
}
