import ../samples { Places, corners_at }
import ../sketches { Manner, Miss, left_of, on_bare, read_on_bare, top_after }

// A way back down from the tip: along the axis, just across it, or round the other half.
type WayDown = axis | across | other_half

// Half of a low top, from its outer end in to the axis. It may sag, or be highest off the axis.
fn low_half(seed: Corner, bulge: Miss, tip: Int) -> Places {
  (width, rise) = (60 + seed.x * 97 % 301, seed.y * 7 % 151 - 50)
  [(width, tip - rise), (width / 2, tip + 3 * bulge), (0, tip)]
}

test "a trail on the left half is mirrored, and stops at the axis" {
  expect read_on_bare([Spot { x: -200, y: -30 }, Spot { x: 20, y: 600 }])
    == corners_at([(200, 0), (0, 600)])
}

test "a low dome that's drawn across both halves has one of them made the top" {
  expect top_after([(-150, 540), (-80, 585), (0, 600), (100, 585), (170, 570)])
    == ([(130, 558), (170, 570), (0, 600)], 40)
  expect top_after([(-60, 530), (0, 600), (120, 570)]) == ([(130, 558), (120, 570), (0, 600)], 40)
}

test "a dome whose top is off the axis has one of its halves made the top" {
  expect top_after([(-150, 500), (20, 600), (170, 570)]).0 == [(130, 558), (170, 570), (0, 600)]
  expect top_after([(-100, 540), (-40, 615), (0, 600), (170, 570)]).0
    == [(130, 558), (170, 570), (0, 600)]
}

test "a stroke that only overshoots the axis has its tip where it ends" (manner: Manner) {
  expect on_bare(manner.draw([(150, 500), (-20, 560)])).profile.height() == 560
}

test "a stroke that ends 50 past the axis only overshoots, and one that ends 51 past is a half" {
  (end, tip) = each((-50, 540), (-51, 529))
  trail: Places = [(150, 500), (end, 540)]
  expect top_after(each(trail, trail.reversed())) == ([(145, 488), (150, 500), (0, tip)], 40)
}

test "a mast between the two halves is kept, though it's a little off the axis" (manner: Manner) {
  trail: Places = [(200, 0), (0, 800), (-3, 900), (-4, 800), (-200, 0)]
  expect on_bare(manner.draw(trail)).profile.height() == 900
}

test "any low top that's drawn across both halves is just what one half alone would be" (
  seeds: (Corner, Corner),
  bulges: (Miss, Miss),
  manner: Manner,
) {
  right = low_half(seeds.0, bulges.0, 600)
  left = left_of(low_half(seeds.1, bulges.1, 600), 100)
  whole = on_bare(manner.draw(right + left[1..]))
  expect whole == on_bare(manner.draw(right)) or whole == on_bare(manner.draw(left))
  expect whole.profile.height() <= 650
}

test "a half is read the same, however the pointer gets to it or leaves it" (
  seeds: List<Corner>,
  way_down: WayDown,
  end: Corner,
  starts_at_tip: Bool,
  is_backward: Bool,
  is_on_left: Bool,
) {
  wall = seeds.first_items(8).map(seed => Spot { x: 20 + seed.x * 97 % 340, y: seed.y * 7 % 800 })
  foot = Spot { x: 200, y: 10 }
  tip = Spot { x: 0, y: 900 }
  half = [foot].list() + wall.sorted_by(spot => spot.y) + [tip]
  down = half.reversed().map(spot => match way_down {
    :axis => Spot { ..spot, x: 0 }
    :across => Spot { ..spot, x: -3 }
    :other_half => Spot { ..spot, x: -spot.x / 2 }
  })

  // The way down is cut off at any height, or else comes first, from a little above the tip.
  cut = down.find_where(spot => spot.y <= end.y) else down.size
  var trail = if starts_at_tip {
    [Spot { x: 0, y: tip.y + end.y % 50 }].list() + down + half
  } else {
    half + down[..cut] + [Spot { x: 0, y: min(end.y, tip.y) }]
  }

  if is_backward { trail.reverse() }
  if is_on_left { trail = trail.map(spot => Spot { ..spot, x: -spot.x }) }
  expect read_on_bare(trail) == read_on_bare(half)
}
