// Strokes, from the pointer's trail to the outline that's left.
import ./samples { Places, corners_at }
import ./sketches {
  Manner, Miss, Sag, Slip, bare_wall, block, design_of, on_bare, one_step, shape_after, shape_of,
  spires_of, top_after,
}

test "the stretch that's pointed out is where the stroke will be" {
  trail = [Spot { x: 183, y: 294 }, Spot { x: 150, y: 500 }]
  expect Change.stroke(trail.list()).stretch(one_step) == corners_at([(180, 300), (150, 500)])
}

test "a roof that sags makes a flat top, with nothing above it" {
  roofed = on_bare(
    each(
      [(145, 500), (0, 493)],
      [(145, 500), (0, 492)],
      [(145, 500), (0, 470)],
      [(145, 500), (0, 450)],
      [(0, 492), (145, 500)],
      [(-145, 500), (0, 492)],
    )
  )
  expect roofed.profile.corners == corners_at(bare_wall + [(145, 488), (145, 500), (0, 500)])
  expect spires_of(roofed) == 40
}

test "any roof that sags by up to 50 is level with its outer end, and is the top" (
  seed: Corner,
  sag: Sag,
  waver: Miss,
  manner: Manner,
) {
  (x, y) = (20 + seed.x * 97 % 341, 150 + seed.y * 7 % 700)
  roofed = on_bare(manner.draw([(x, y), (x / 2, y + min(waver, 7)), (0, y - sag)]))
  expect roofed.profile.corners.filter(corner => corner.y >= y) == corners_at([(x, y), (0, y)])
}

test "a stroke that rises by more than 50 from the axis is no roof" (manner: Manner) {
  expect shape_of(on_bare(manner.draw([(145, 500), (0, 449)]))).last() == (0, 900)
}

test "a short wall from a ledge by the axis to the next is no roof" (manner: Manner) {
  necked = design_of([(200, 0), (100, 500), (5, 500), (60, 540), (20, 540), (0, 700)])
  expect shape_after(necked, manner.draw([(5, 500), (60, 540)])) == shape_of(necked)
}

test "a sagging roof may be drawn over a flat one, or from a ledge's inner end" {
  expect shape_after(block, [(150, 445), (0, 440)]) == [(150, 0), (150, 445), (0, 445)]
  expect shape_after(one_step, [(183, 306), (0, 270)]) == [(200, 0), (200, 300), (0, 300)]
}

test "a triangle that's closed along the ground is only a triangle" {
  triangle = on_bare(
    each([(-200, 0), (0, 900), (200, 0), (-200, 0)], [(200, 0), (-200, 0), (0, 900), (200, 0)])
  )
  expect triangle.profile.corners == corners_at([(200, 0), (0, 900)]) and spires_of(triangle) == 1
}

test "a half that's closed down the axis and along the ground is the whole tower" {
  half: Places = [(200, 0), (200, 250), (110, 250), (0, 600)]
  trail = half + [(0, 0), (200, 0)]
  tower = on_bare(each(trail, trail.reversed()))
  expect tower.profile.corners == corners_at(half) and spires_of(tower) == 28
}

// The right half of a tower, from its foot to its tip.
fn half_through(seeds: [Corner], height: Int) -> Places {
  wall = seeds.first_items(6).map(seed => (30 + seed.x * 97 % 330, 40 + seed.y * 7 % (height - 60)))
  [(200, 0)].list() + wall.sorted_by(place => place.1) + [(0, height)]
}

// A left half to go with a right one, from the tip down, at this percent of its width.
fn left_of(half: [(Int, Int)], percent: Int) -> Places {
  half.reversed().map(((x, y)) => (-x * percent / 100, y))
}

type Percent = Int where 70 <= it <= 130

test "a line that only closes the shape makes no difference, first or last" (
  seeds: List<Corner>,
  tip: Corner,
  left: Percent?,
  slips: (Slip, Slip, Slip),
  manner: Manner,
) {
  height = 200 + tip.y * 7 % 800
  var shape = half_through(seeds, height)
  if left is some(percent) { shape += left_of(shape, percent)[1..] }

  // This goes from the shape's end back to its start, with an unsteady hand.
  var closing: Places = [shape[shape.size - 1]]
  if left is none { closing.push((slips.0.x, height / 2)) }
  closing += [slips.1.from(Corner(0, 4)), slips.2.from(Corner(100, 4)), shape[0]]

  open = on_bare(manner.draw(shape)).profile
  for split in 0..closing.size {
    closed = closing[split..closing.size - 1].list() + shape + closing[1..=split]
    expect on_bare(manner.draw(closed)).profile == open
  }
}

test "a house that's begun at its eaves, with its floor drawn midway, is a house" (manner: Manner) {
  house: Places = [(-200, 300), (0, 900), (200, 300), (200, 0), (-200, 0), (-200, 300)]
  expect shape_of(on_bare(manner.draw(house))) == [(200, 0), (200, 300), (0, 900)]
}

test "a closing line may run on up the wall that it began" (manner: Manner) {
  closed: Places = [(200, 0), (200, 250), (0, 600), (0, 0), (200, 0), (200, 40)]
  expect shape_of(on_bare(manner.draw(closed))) == [(200, 0), (200, 250), (0, 600)]
}

test "a roof that's closed down the axis is the same roof" (sag: Sag, manner: Manner) {
  roof: Places = [(145, 500), (0, 500 - sag)]
  expect on_bare(manner.draw(roof + [(4, 300), (0, 0)])) == on_bare(roof)
}

test "a sagging roof is level if it rises by 7 on the way, and keeps a rise of 8" {
  (waver, roof) = each((507, [(0, 500)].list()), (508, [(70, 508), (0, 508)].list()))
  trail: Places = [(145, 500), (70, waver), (0, 470)]
  expect top_after(each(trail, trail.reversed())) == ([(145, 488), (145, 500)].list() + roof, 40)
}

test "a low dome that's drawn across both halves has one of them made the top" {
  expect top_after([(-150, 540), (-80, 585), (0, 600), (100, 585), (170, 570)])
    == ([(130, 558), (170, 570), (0, 600)], 40)
  expect top_after([(-60, 530), (0, 600), (120, 570)]) == ([(130, 558), (120, 570), (0, 600)], 40)
}

test "a dome whose top is off the axis has one of its halves made the top" {
  expect top_after([(-150, 500), (20, 600), (170, 570)]).0 == [(130, 558), (170, 570), (0, 600)]
  expect top_after([(-100, 540), (-40, 615), (0, 600), (170, 570)]).0
    == [(130, 558), (170, 570), (0, 600)]
}

// Half of a low top, from its outer end in to the axis. It may sag, or be highest off the axis.
fn low_half(seed: Corner, bulge: Miss, tip: Int) -> Places {
  (width, rise) = (60 + seed.x * 97 % 301, seed.y * 7 % 151 - 50)
  [(width, tip - rise), (width / 2, tip + 3 * bulge), (0, tip)]
}

test "any low top that's drawn across both halves is just what one half alone would be" (
  seeds: (Corner, Corner),
  bulges: (Miss, Miss),
  manner: Manner,
) {
  right = low_half(seeds.0, bulges.0, 600)
  left = left_of(low_half(seeds.1, bulges.1, 600), 100)
  whole = on_bare(manner.draw(right + left[1..]))
  expect whole == on_bare(manner.draw(right)) or whole == on_bare(manner.draw(left))
  expect whole.profile.height() <= 650
}

test "a stroke that only overshoots the axis has its tip where it ends" (manner: Manner) {
  expect on_bare(manner.draw([(150, 500), (-20, 560)])).profile.height() == 560
}

test "a stroke that ends 50 past the axis only overshoots, and one that ends 51 past is a half" {
  (end, tip) = each((-50, 540), (-51, 529))
  trail: Places = [(150, 500), (end, 540)]
  expect top_after(each(trail, trail.reversed())) == ([(145, 488), (150, 500), (0, tip)], 40)
}

test "a mast between the two halves is kept, though it's a little off the axis" (manner: Manner) {
  trail: Places = [(200, 0), (0, 800), (-3, 900), (-4, 800), (-200, 0)]
  expect on_bare(manner.draw(trail)).profile.height() == 900
}
