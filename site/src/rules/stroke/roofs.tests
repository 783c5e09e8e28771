import ../samples { Places, corners_at }
import ../sketches {
  Manner, Miss, Sag, bare_wall, block, on_bare, one_step, shape_after, shape_of, spires_of, tidied,
  top_after,
}

test "a roof that sags makes a flat top, with nothing above it" {
  roofed = on_bare(
    each(
      [(145, 500), (0, 493)],
      [(145, 500), (0, 492)],
      [(145, 500), (0, 470)],
      [(145, 500), (0, 450)],
      [(0, 492), (145, 500)],
      [(-145, 500), (0, 492)],
    )
  )
  expect roofed.profile.corners == corners_at(bare_wall + [(145, 488), (145, 500), (0, 500)])
  expect spires_of(roofed) == 40
}

test "any roof that sags by up to 50 is level with its outer end, and is the top" (
  seed: Corner,
  sag: Sag,
  waver: Miss,
  manner: Manner,
) {
  (x, y) = (20 + seed.x * 97 % 341, 150 + seed.y * 7 % 700)
  roofed = on_bare(manner.draw([(x, y), (x / 2, y + min(waver, 7)), (0, y - sag)]))
  expect roofed.profile.corners.filter(corner => corner.y >= y) == corners_at([(x, y), (0, y)])
}

test "a sagging roof is level if it rises by 7 on the way, and keeps a rise of 8" {
  (waver, roof) = each((507, [(0, 500)].list()), (508, [(70, 508), (0, 508)].list()))
  trail: Places = [(145, 500), (70, waver), (0, 470)]
  expect top_after(each(trail, trail.reversed())) == ([(145, 488), (145, 500)].list() + roof, 40)
}

test "a stroke that rises by more than 50 from the axis is no roof" (manner: Manner) {
  expect shape_of(on_bare(manner.draw([(145, 500), (0, 449)]))).last() == (0, 900)
}

test "a sagging roof may be drawn over a flat one, or from a ledge's inner end" {
  expect shape_after(block, [(150, 445), (0, 440)]) == [(150, 0), (150, 445), (0, 445)]
  expect shape_after(one_step, [(183, 306), (0, 270)]) == [(200, 0), (200, 300), (0, 300)]
}

test "a mast is kept whichever way it's drawn, even on a roof that sags" {
  trail = corners_at([(200, 500), (0, each(500, 470)), (0, 900)])
  clean = corners_at([(200, 500), (0, 500), (0, 900)])
  expect tidied(trail) == clean and tidied(trail.reversed()) == clean
  expect tidied(clean[1..].reversed()) == clean[1..]
}
