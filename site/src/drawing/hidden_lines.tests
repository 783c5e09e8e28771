import ../rules/cluster { Growth, grow }
import ../rules/presets { Preset }
import ../rules/profile { Corner }
import ../rules/samples {
  meeting_cousins, profile_of, sides_only, small_towers, three_steps, tower_through, usual_grade,
}
import ../rules/seats { Sizes }
import ./ink_model { expect_right_ink }
import ./layers { back_to_front }
import ./lines { path_data }
import ./segments { covers, segments_of }

const main_layer = Layer { x: 0.0, y: 0.0, scale: 1.0, generation: 0 }

// What's left of a block that's 200 square, behind one of half its size. The left half follows
// the right.
fn block_behind(x: F64, y: F64) -> Text {
  block = profile_of([(100, 0), (100, 200), (0, 200)])
  path_data(visible_lines([main_layer, Layer { x, y, scale: 0.5, generation: 1 }], block, false)[0])
}

test "an outline that nothing hides is one line" {
  expect block_behind(0.0, 50.0) == "M100 0L100 200L0 200L-100 200L-100 0L100 0"
}

test "a line stops at a spire in front, and goes on beyond it" {
  expect block_behind(100.0, 50.0)
    == "M-100 50L-100 0L100 0L100 50M100 150L100 200L0 200L-100 200L-100 150"
}

test "a ledge isn't drawn a second time under a bud's base" {
  expect block_behind(20.0, 200.0) == "M-70 200L-100 200L-100 0L100 0L100 200L70 200"
}

test "a shelf with no thickness covers a line that lies along it" {
  shelved = profile_of([(10, 0), (10, 50), (100, 50), (10, 50), (0, 200)])
  ink = visible_lines([main_layer, Layer { ..main_layer, x: 160.0, generation: 1 }], shelved, false)
  expect path_data(ink[0]).starts_with("M10 0L10 50L60 50M10 50L0 200")
}

test "a line that crosses the axis is a speck only if the whole of it is" {
  expect block_behind(50.11, 200.0).ends_with("L100 200M0.11 200L0 200L-0.11 200")
  expect block_behind(50.09, 200.0).ends_with("L100 200")
}

fn check_ink(profile: Profile, growth: Growth, is_carved: Bool = true) {
  layers = back_to_front(grow(profile, growth))
  expect_right_ink(visible_lines(layers, profile, is_carved), layers, profile, is_carved)
}

test "ink is on just what can be seen, and only once" (seeds: List<Corner>, has_front_buds: Bool) {
  set_time_limit(120s)
  check_ink(tower_through(seeds.first_items(6)), Growth { ..sides_only, grade: 60, has_front_buds })
}

test "ink is on just what can be seen, at any settings" (
  seeds: List<Corner>,
  growth: Growth,
  is_carved: Bool,
) {
  set_time_limit(120s)
  check_ink(tower_through(seeds), growth, is_carved)
}

test "ink is on just what can be seen of the towers to start from, as the page shows them" {
  set_time_limit(120s)
  design = Preset.all[each(0..Preset.all.size)].design()
  check_ink(design.profile, design.settings.growth())
}

test "ink is on just what can be seen, however a few corners double back" {
  set_time_limit(120s)
  growth = Growth {
    ..sides_only,
    generations: 1,
    grade: 50,
    lean: each(0, 75),
    has_front_buds: true,
  }

  is_carved = each(true, false)
  for profile in small_towers(3) { check_ink(profile, growth, is_carved) }
}

test "ink is on just what can be seen, where buds of two parents are in one place" {
  check_ink(meeting_cousins(), Growth { ..sides_only, sizes: Sizes { smallest: 40, largest: 40 } })
}

test "ink is on just what can be seen, where two dots touch, with the pen lifted between them" {
  pinched = profile_of([
    (139, 0), (97, 1), (0, 1), (217, 1), (0, 1), (194, 90), (112, 90), (0, 630), (0, 900),
  ])
  check_ink(pinched, Growth { ..sides_only, sizes: Sizes { smallest: 5, largest: 48 } }, false)
}

test "ink is on just what can be seen, where four generations of large buds cross the axis" {
  set_time_limit(120s)
  sizes = Sizes { smallest: 10, largest: 60 }
  check_ink(Preset.lotus.profile(), Growth {
    ..sides_only,
    generations: 4,
    grade: usual_grade,
    sizes,
  })
}

test "ink is on just what can be seen, where a very flat eave's point only just misses a line" {
  flared = profile_of([(126, 0), (345, 1), (97, 1), (205, 810), (97, 810), (221, 900), (0, 900)])
  check_ink(flared, Growth { ..sides_only, grade: 60, has_front_buds: true })
}

test "ink is on just what can be seen, where a line goes behind an almost parallel edge" {
  leaning = profile_of([(187, 0), (264, 1), (291, 270), (27, 270), (0, 540), (0, 900)])
  check_ink(leaning, Growth { ..sides_only, grade: 60 })
}

const leaning_sides = Growth {
  ..sides_only,
  generations: 3,
  grade: usual_grade,
  sizes: Sizes { smallest: 10, largest: 40 },
  lean: 70,
}

// Generated settings mostly have little Lean.
test "ink is on just what can be seen of any tower whose buds lean far" (
  seeds: List<Corner>,
  has_front_buds: Bool,
) {
  set_time_limit(120s)
  check_ink(tower_through(seeds.first_items(6)), Growth {
    ..sides_only,
    grade: 60,
    lean: 75,
    has_front_buds,
  })
}

test "ink is on just what can be seen, where leaning buds' walls are in line with each other" {
  set_time_limit(120s)
  check_ink(three_steps(), Growth {
    ..leaning_sides,
    lean: each(75, 80),
    has_front_buds: each(true, false),
  })
}

test "buds that lean on the sides have no ink inside the tower, and the lowest is in front" {
  layers = back_to_front(grow(three_steps(), leaning_sides))
  expect layers.size == 79 and layers.count(layer => layer.scale == 0.27) == 6

  ink = visible_lines(layers, three_steps(), false)
  outline = segments_of(tower.outline(three_steps()))
  expect ink.size == 4
  for lines in ink[1..] {
    edges = lines.flat_map(line => segments_of(line))
    expect not edges.is_empty()
    expect not edges.any(edge => [0.01, 0.5, 0.99].any(share => covers(outline, edge.at(share))))
  }

  expect path_data(ink[1]).contains("L191.4 384.1L175.2 419.2L160 386.27")
}

test "ink is on just what can be seen of any tower's stretched buds, leaning or not" (
  seeds: List<Corner>,
  has_front_buds: Bool,
) {
  set_time_limit(120s)
  for (lean, bud_height) in [(0, 137), (75, 200)] {
    check_ink(tower_through(seeds.first_items(6)), Growth {
      ..sides_only,
      grade: 60,
      lean,
      bud_height,
      has_front_buds,
    })
  }
}

test "ink is on just what can be seen of stretched buds, however a few corners double back" {
  set_time_limit(120s)
  growth = Growth {
    ..sides_only,
    generations: 1,
    grade: 50,
    lean: each(0, 75),
    bud_height: 150,
    has_front_buds: true,
  }

  for profile in small_towers(3) { check_ink(profile, growth) }
}

test "ink is on just what can be seen of stretched buds on the towers to start from" {
  set_time_limit(120s)
  design = Preset.all[each(0..Preset.all.size)].design()
  check_ink(design.profile, Growth { ..design.settings.growth(), bud_height: 173 })
}

// These totals were taken from the program as it was before there was a Bud height.
test "at 100%, the towers to start from have the ink that they had" {
  totals = Preset.all.map(preset => {
    design = preset.design()
    layers = back_to_front(grow(design.profile, design.settings.growth()))
    lines = visible_lines(layers, design.profile, true).flat_map(it => it)
    "{lines.size} lines, {lines.sum(line => length(line)).to_fixed(2)} long"
  })

  expect totals == [
    "4716 lines, 78448.03 long",
    "3453 lines, 75966.19 long",
    "1292 lines, 53009.26 long",
    "1545 lines, 57482.24 long",
    "2144 lines, 60489.71 long",
    "2023 lines, 46131.32 long",
    "2 lines, 4050.69 long",
  ]
}

// The outline turns by 24° at (160, 400), and by 48° at (80, 540). Once it's stretched, even the
// second turn is too slight to begin a course.
test "a stretched bud has the same courses and ribs as the tower, higher up" {
  profile = profile_of([(200, 0), (160, 400), (80, 540), (100, 600), (0, 800)])
  bud = Layer { ..main_layer, scale: 0.5, stretch: 200 }
  ink = path_data(visible_lines([bud], profile, true)[0])
  expect ink.contains("M-40 540L40 540") and not ink.contains("M-80 400L80 400")
  expect ink.contains("M45 0L36 400L18 540L22.5 600L0 800")
}
