import ./samples { corners_at }

test "a shaky wall and ledge become three corners, whichever way they're drawn" {
  trail = corners_at([(200, 100), (202, 130), (199, 170), (200, 200), (160, 198), (100, 200)])
  clean = corners_at([(200, 100), (200, 200), (100, 200)])
  expect tidy(trail) == clean
  expect tidy(trail.reversed()) == clean
}

test "a level trail runs from the outside in" {
  expect tidy(corners_at([(100, 300), (200, 303)])) == corners_at([(200, 303), (100, 303)])
}

test "a trail that comes back to its start keeps its turn" {
  there_and_back = corners_at([(100, 300), (200, 300), (100, 300)])
  expect tidy(there_and_back) == there_and_back
}

test "no scribble comes out turning downward" (trail: List<Corner>) {
  expect tidy(trail).is_sorted_by(corner => corner.y)
}

test "a trail on the left half is mirrored, and stops at the axis" {
  expect read_trail([Spot { x: -200, y: -30 }, Spot { x: 20, y: 600 }])
    == corners_at([(200, 0), (0, 600)])
}

test "a click isn't a stroke" {
  expect read_trail([Spot { x: 200, y: 300 }, Spot { x: 205, y: 305 }]) is none
}

// A way back down from the tip: along the axis, just across it, or round the other half.
type WayDown = axis | across | other_half

test "a half is read the same, however the pointer gets to it or leaves it" (
  seeds: List<Corner>,
  way_down: WayDown,
  end: Corner,
  starts_at_tip: Bool,
  is_backward: Bool,
  is_on_left: Bool,
) {
  wall = seeds.first_items(8).map(seed => Spot { x: 20 + seed.x * 97 % 340, y: seed.y * 7 % 800 })
  foot = Spot { x: 200, y: 10 }
  tip = Spot { x: 0, y: 900 }
  half = [foot].list() + wall.sorted_by(spot => spot.y) + [tip]
  down = half.reversed().map(spot => match way_down {
    :axis => Spot { ..spot, x: 0 }
    :across => Spot { ..spot, x: -3 }
    :other_half => Spot { ..spot, x: -spot.x / 2 }
  })

  // The way down is cut off at any height, or else comes first, from a little above the tip.
  cut = down.find_where(spot => spot.y <= end.y) else down.size
  var trail = if starts_at_tip {
    [Spot { x: 0, y: tip.y + end.y % 50 }].list() + down + half
  } else {
    half + down[..cut] + [Spot { x: 0, y: min(end.y, tip.y) }]
  }

  if is_backward { trail.reverse() }
  if is_on_left { trail = trail.map(spot => Spot { ..spot, x: -spot.x }) }
  expect read_trail(trail) == read_trail(half)
}
