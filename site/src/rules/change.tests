// Strokes, from the pointer's trail to the outline that's left.
import ./samples { Places, corners_at }
import ./sketches {
  Manner, Miss, design_of, left_of, on_bare, one_step, shape_after, shape_of, top_after,
}

test "the stretch that's pointed out is where the stroke will be" {
  trail = [Spot { x: 183, y: 294 }, Spot { x: 150, y: 500 }]
  expect Change.stroke(trail.list()).stretch(one_step) == corners_at([(180, 300), (150, 500)])
}

test "a short wall from a ledge by the axis to the next is no roof" (manner: Manner) {
  necked = design_of([(200, 0), (100, 500), (5, 500), (60, 540), (20, 540), (0, 700)])
  expect shape_after(necked, manner.draw([(5, 500), (60, 540)])) == shape_of(necked)
}

test "a low dome that's drawn across both halves has one of them made the top" {
  expect top_after([(-150, 540), (-80, 585), (0, 600), (100, 585), (170, 570)])
    == ([(130, 558), (170, 570), (0, 600)], 40)
  expect top_after([(-60, 530), (0, 600), (120, 570)]) == ([(130, 558), (120, 570), (0, 600)], 40)
}

test "a dome whose top is off the axis has one of its halves made the top" {
  expect top_after([(-150, 500), (20, 600), (170, 570)]).0 == [(130, 558), (170, 570), (0, 600)]
  expect top_after([(-100, 540), (-40, 615), (0, 600), (170, 570)]).0
    == [(130, 558), (170, 570), (0, 600)]
}

// Half of a low top, from its outer end in to the axis. It may sag, or be highest off the axis.
fn low_half(seed: Corner, bulge: Miss, tip: Int) -> Places {
  (width, rise) = (60 + seed.x * 97 % 301, seed.y * 7 % 151 - 50)
  [(width, tip - rise), (width / 2, tip + 3 * bulge), (0, tip)]
}

test "any low top that's drawn across both halves is just what one half alone would be" (
  seeds: (Corner, Corner),
  bulges: (Miss, Miss),
  manner: Manner,
) {
  right = low_half(seeds.0, bulges.0, 600)
  left = left_of(low_half(seeds.1, bulges.1, 600), 100)
  whole = on_bare(manner.draw(right + left[1..]))
  expect whole == on_bare(manner.draw(right)) or whole == on_bare(manner.draw(left))
  expect whole.profile.height() <= 650
}

test "a stroke that only overshoots the axis has its tip where it ends" (manner: Manner) {
  expect on_bare(manner.draw([(150, 500), (-20, 560)])).profile.height() == 560
}

test "a stroke that ends 50 past the axis only overshoots, and one that ends 51 past is a half" {
  (end, tip) = each((-50, 540), (-51, 529))
  trail: Places = [(150, 500), (end, 540)]
  expect top_after(each(trail, trail.reversed())) == ([(145, 488), (150, 500), (0, tip)], 40)
}

test "a mast between the two halves is kept, though it's a little off the axis" (manner: Manner) {
  trail: Places = [(200, 0), (0, 800), (-3, 900), (-4, 800), (-200, 0)]
  expect on_bare(manner.draw(trail)).profile.height() == 900
}
