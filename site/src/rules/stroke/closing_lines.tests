import ../samples { Places, corners_at }
import ../sketches { Manner, Sag, Slip, left_of, on_bare, shape_of, spires_of, tidied }

type Percent = Int where 70 <= it <= 130

// The right half of a tower, from its foot to its tip.
fn half_through(seeds: [Corner], height: Int) -> Places {
  wall = seeds.first_items(6).map(seed => (30 + seed.x * 97 % 330, 40 + seed.y * 7 % (height - 60)))
  [(200, 0)].list() + wall.sorted_by(place => place.1) + [(0, height)]
}

test "a triangle that's closed along the ground is only a triangle" {
  triangle = on_bare(
    each([(-200, 0), (0, 900), (200, 0), (-200, 0)], [(200, 0), (-200, 0), (0, 900), (200, 0)])
  )
  expect triangle.profile.corners == corners_at([(200, 0), (0, 900)]) and spires_of(triangle) == 1
}

test "a half that's closed down the axis and along the ground is the whole tower" {
  half: Places = [(200, 0), (200, 250), (110, 250), (0, 600)]
  trail = half + [(0, 0), (200, 0)]
  tower = on_bare(each(trail, trail.reversed()))
  expect tower.profile.corners == corners_at(half) and spires_of(tower) == 28
}

test "a house that's begun at its eaves, with its floor drawn midway, is a house" (manner: Manner) {
  house: Places = [(-200, 300), (0, 900), (200, 300), (200, 0), (-200, 0), (-200, 300)]
  expect shape_of(on_bare(manner.draw(house))) == [(200, 0), (200, 300), (0, 900)]
}

test "a closing line may run on up the wall that it began" (manner: Manner) {
  closed: Places = [(200, 0), (200, 250), (0, 600), (0, 0), (200, 0), (200, 40)]
  expect shape_of(on_bare(manner.draw(closed))) == [(200, 0), (200, 250), (0, 600)]
}

test "a roof that's closed down the axis is the same roof" (sag: Sag, manner: Manner) {
  roof: Places = [(145, 500), (0, 500 - sag)]
  expect on_bare(manner.draw(roof + [(4, 300), (0, 0)])) == on_bare(roof)
}

test "a new top may be closed down the axis to below where it began" {
  (start, end) = each((870, 855), (600, 0))
  top = corners_at([(100, start), (0, 900)])
  expect tidied(top + [Corner(0, end)]) == top
}

test "a line that only closes the shape makes no difference, first or last" (
  seeds: List<Corner>,
  tip: Corner,
  left: Percent?,
  slips: (Slip, Slip, Slip),
  manner: Manner,
) {
  height = 200 + tip.y * 7 % 800
  var shape = half_through(seeds, height)
  if left is some(percent) { shape += left_of(shape, percent)[1..] }

  // This goes from the shape's end back to its start, with an unsteady hand.
  var closing: Places = [shape[shape.size - 1]]
  if left is none { closing.push((slips.0.x, height / 2)) }
  closing += [slips.1.from(Corner(0, 4)), slips.2.from(Corner(100, 4)), shape[0]]

  open = on_bare(manner.draw(shape)).profile
  for split in 0..closing.size {
    closed = closing[split..closing.size - 1].list() + shape + closing[1..=split]
    expect on_bare(manner.draw(closed)).profile == open
  }
}
