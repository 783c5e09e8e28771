import ./design { Design, Settings }
import ./model { plain_ledges }
import ./presets { Preset }
import ./samples { Places, corners_at, usual_grade }
import ./sketches {
  Manner, Miss, Slip, block, design_of, drawn_on, one_step, shape_after, shape_of, spires_of,
}

// Three ledges, 200 apart in height, each of any width and either level or sloping.
fn storeyed(seeds: [Corner]) -> Design {
  var places: Places = [(200, 0)]
  for i, seed in seeds {
    (outer, width, level) = (100 + seed.x * 97 % 201, 1 + seed.y * 33 % 100, 200 * (i + 1))
    places += [(outer, level), (outer - width, level + seed.x % 3 * width / 10)]
  }

  design_of(places + [(0, 1000)])
}

fn expect_ledges_to_outlast_tracing(design: Design, manner: Manner) {
  ledges = find_ledges(design.profile, usual_grade)
  for i in 1..ledges.size {
    wall = design.profile.corners[ledges[i - 1].last..=ledges[i].first]
    traced = drawn_on(design, manner.draw(wall.map(corner => (Int(corner.x), Int(corner.y)))))
    after = plain_ledges(traced.profile, usual_grade)
    expect plain_ledges(design.profile, usual_grade).all(ledge => after.has(ledge))
  }
}

test "tracing a wall changes nothing, though the hand is a little off the ledge's corner" {
  trail = each(
    [(180, 300), (180, 500)],
    [(180, 500), (180, 300)],
    [(180, 312), (180, 500)],
    [(183, 294), (180, 500)],
    [(200, 100), (200, 295)],
  )
  traced = drawn_on(one_step, trail)
  expect shape_of(traced) == shape_of(one_step) and spires_of(traced) == 11
}

test "an end is taken to the corner from just those places that are within 12 units" {
  before = shape_of(one_step)
  for x in -13..=13 {
    for y in -13..=13 {
      for (wall, far_end) in [(180, 500), (200, 100)] {
        design = drawn_on(one_step, [(wall + x, 300 + y), (wall, far_end)])
        if x * x + y * y <= 144 {
          expect shape_of(design) == before
        } else {
          expect design.profile.corners.has(Corner(wall + x, 300 + y))
        }
      }
    }
  }
}

test "a stroke that's far from a ledge's corner is joined to the outline 12 units off" {
  expect drawn_on(one_step, [(150, 300), (150, 500)]).profile.corners
    == corners_at([(200, 0), (200, 288), (150, 300), (150, 500), (180, 512), (180, 600), (0, 900)])
}

test "the nearer of two corners wins" {
  steps =
    design_of([(200, 0), (200, 300), (180, 300), (180, 310), (174, 310), (174, 600), (0, 900)])
  expect shape_after(steps, [(179, 303), (100, 500)])[..4]
    == [(200, 0), (200, 300), (180, 300), (100, 500)]
  expect shape_after(steps, [(176, 307), (100, 500)])[2..6]
    == [(180, 300), (180, 310), (174, 310), (100, 500)]
}

test "a slope is joined only if it's gentle enough to be a ledge" {
  sloped: Places = [(200, 0), (200, 300), (160, 330), (160, 600), (0, 900)]
  expect shape_after(design_of(sloped, Settings { steepest_slope: 37 }), [
    (163, 333), (160, 500),
  ])[2] == (160, 330)
  expect shape_after(design_of(sloped, Settings { steepest_slope: 36 }), [
    (163, 333), (160, 500),
  ])[2] == (172, 321)
}

test "an end that makes a new foot or tip isn't moved" {
  low_step = design_of([(200, 0), (200, 8), (150, 8), (150, 600), (0, 900)])
  expect shape_after(low_step, [(145, 10), (150, 300)])[0] == (145, 0)

  knob = design_of([(200, 0), (16, 600), (4, 600), (0, 900)])
  expect shape_after(knob, [(200, 0), (10, 595)]) == [(200, 0), (10, 595), (0, 595)]
}

test "a stroke across a narrow ledge is joined by just one end" {
  narrow = design_of([(200, 0), (200, 300), (192, 300), (192, 600), (0, 900)])
  for trail in [[(191, 294), (201, 307)], [(191, 293), (201, 306)]] {
    expect drawn_on(narrow, trail).profile.corners.has(Corner(200, 300))
  }
}

test "a level stroke from a ledge's corner goes on at the ledge's height" {
  expect shape_after(one_step, [(183, 294), (120, 296)])[..3] == [(200, 0), (200, 300), (120, 300)]
  expect shape_after(one_step, [(260, 304), (203, 304)])[2..4] == [(260, 300), (180, 300)]

  level = each(294, 306)
  expect shape_after(one_step, [(183, level), (0, level)]) == [(200, 0), (200, 300), (0, 300)]
}

test "tracing a wall keeps a shelf that ends where the slope under it does" {
  shelf =
    design_of([(200, 0), (200, 280), (100, 300), (150, 300), (100, 300), (100, 600), (0, 900)])
  expect shape_after(shelf, [(100, 300), (100, 500)]) == shape_of(shelf)
}

test "a wall that's traced up to a flat roof keeps the roof" {
  expect shape_after(block, [(150, 100), (153, each(438, 452))]) == [(150, 0), (150, 445), (0, 445)]
}

test "redrawing any wall from one ledge to the next leaves every ledge as it was" (
  seeds: (Corner, Corner, Corner),
  start: (Slip, Slip),
  end: (Slip, Slip),
  bulge: Miss,
) {
  design = storeyed([seeds.0, seeds.1, seeds.2])
  ledges = plain_ledges(design.profile, usual_grade)
  expect ledges.size == 3
  for i in 1..3 {
    (inner, outer) = (ledges[i - 1][1], ledges[i][0])
    middle = ((inner.x + outer.x) / 2 + 2 * bulge, (inner.y + outer.y) / 2)

    // The hand may waver at either end.
    trail = [start.0.from(inner), start.1.from(inner), middle, end.0.from(outer), end.1.from(outer)]
    for way in [trail.list(), trail.reversed()] {
      expect plain_ledges(drawn_on(design, way).profile, usual_grade) == ledges
    }
  }
}

test "tracing any wall of the towers to start from keeps their ledges" (manner: Manner) {
  for preset in Preset.all { expect_ledges_to_outlast_tracing(preset.design(), manner) }
}

test "tracing an overhang that's all but level keeps its ledges" (manner: Manner) {
  slit = design_of([(200, 0), (200, 200), (50, 200), (150, 206), (100, 206), (0, 900)])
  expect_ledges_to_outlast_tracing(slit, manner)
}
