import ./model { plain_foot, plain_seats }
import ./profile { Corner }
import ./samples {
  meeting_cousins, profile_of, sides_only, three_steps, tower_through, two_steps, usual_grade,
}
import ./spire { Face, per_unit, per_unit_up }

// The x, y and scale of each spire, from left to right.
fn places(spires: [Spire]) -> List<(Int, Int, Int)> {
  spires.map(spire => (spire.x / per_unit, spire.y / per_unit_up, Int(spire.scale))).sorted()
}

fn generation_sizes(cluster: Cluster) -> List<Int> {
  cluster.generations.map(spires => Int(spires.size))
}

test "buds stand on both sides, and bud in turn" {
  cluster = grow(two_steps(), sides_only)
  expect places(cluster.generations[1])
    == [(-140, 200, 3000), (-60, 500, 1000), (60, 500, 1000), (140, 200, 3000)]

  // A tenth of a tenth is too small to draw, so the upper buds' upper ledges are bare.
  expect places(cluster.generations[2]).filter(place => place.0 > 0) == [
    (46, 520, 300), (74, 520, 300), (98, 260, 900), (122, 350, 300), (158, 350, 300),
    (182, 260, 900),
  ]
}

test "front buds stand on their parent's axis" {
  cluster = grow(two_steps(), Growth { ..sides_only, has_front_buds: true })
  expect generation_sizes(cluster) == [1, 6, 27]
  expect places(cluster.generations[1]).filter(place => place.0 == 0)
    == [(0, 200, 3000), (0, 500, 1000)]
}

test "a cluster says why it stopped growing" {
  expect grow(two_steps(), sides_only).ending == :complete
  expect grow(profile_of([(200, 0), (0, 900)]), sides_only).ending == :no_seats

  dwindling = grow(two_steps(), Growth { ..sides_only, generations: 4 })
  expect dwindling.ending == :too_small and generation_sizes(dwindling) == [1, 4, 12, 8]
}

fn shelved(count: Int) -> Profile {
  shelves = List.filled_by(2 * count, i => (if i % 2 == 0 { 300 } else { 20 }, 30 + i / 2 * 30))
  profile_of([(20, 0)].list() + shelves + [(0, 900)])
}

test "a generation that would make too many spires is left out whole" {
  cluster = grow(shelved(10), Growth { ..sides_only, generations: 4 })
  expect cluster.ending == :too_many and generation_sizes(cluster) == [1, 20, 400]
}

// With two generations and no front buds, there are 1 + 2n + 4n² spires on n shelves.
test "the largest cluster of shelves that's within 3,000 spires is grown, and the next isn't" {
  expect generation_sizes(grow(shelved(27), sides_only)) == [1, 54, 2916]
  expect generation_sizes(grow(shelved(28), sides_only)) == [1, 56]
}

test "a spire of exactly 1.5% is grown, and one of 1.45% isn't" {
  // The buds are 30% and 5% of their parent, unless 29% is the most that's allowed.
  tower = profile_of([(200, 0), (200, 200), (80, 200), (80, 500), (60, 500), (0, 1000)])
  expect grow(tower, sides_only).generations[2].count(spire => spire.scale == 150) == 8

  capped = Growth { ..sides_only, sizes: Sizes { smallest: 5, largest: 29 } }
  expect grow(tower, capped).generations[2].map(spire => Int(spire.scale)) == [841, 841, 841, 841]
}

test "buds of two parents may meet in one place, and both are counted" {
  cluster =
    grow(meeting_cousins(), Growth { ..sides_only, sizes: Sizes { smallest: 40, largest: 40 } })
  expect places(cluster.generations[2]).filter(place => place.0 == 0)
    == [(0, 580, 1600), (0, 580, 1600)]
}

fn on_three_steps(lean: Lean, generations: GenerationCount) -> Cluster {
  sizes = Sizes { smallest: 10, largest: 40 }
  grow(three_steps(), Growth {
    generations,
    grade: usual_grade,
    sizes,
    lean,
    bud_height: 100,
    has_front_buds: true,
  })
}

test "buds that aren't grown, on the side that faces a wall, count toward no limit" {
  expect generation_sizes(on_three_steps(77, 4)) == [1, 9, 63, 459, 1968]

  (lean, ending) = each((75, Ending.too_small), (80, Ending.too_many))
  cluster = on_three_steps(lean, 4)
  expect generation_sizes(cluster) == [1, 9, 63, 459] and cluster.ending == ending
}

// The upper right bud is 20%, and leans with its middle 40 out. Its own lower bud stands free.
test "a leaning bud grows neither free nor leaning buds toward the wall" {
  sizes = Sizes { smallest: 10, largest: 30 }
  cluster = grow(two_steps(), Growth { ..sides_only, sizes, lean: 50 })
  expect places(cluster.generations[2]).filter(place => place.1 > 500)
    == [(-68, 540, 600), (-48, 600, 400), (48, 600, 400), (68, 540, 600)]
}

// A bud of 33% has a base of 132, of which the wall takes just 75%. The third generation's scale is
// rounded down from 359.37.
test "rounding a leaning bud's size puts no more of its base in the wall" {
  tower = profile_of([(200, 0), (200, 200), (167, 200), (0, 900)])
  cluster = grow(tower, Growth { ..sides_only, generations: 3, lean: 75 })
  (parent, bud) = (cluster.generations[2][0], cluster.generations[3][0])
  expect (parent.scale, bud.scale) == (1089, 359) and bud.x > parent.x

  (wall, half_base) = (parent.x + 167 * 100 * parent.scale, 200 * 100 * bud.scale)
  expect (wall - (bud.x - half_base)) * 100 <= 75 * 2 * half_base
}

// The lower right bud stands 200 up. Its ledges were 60 and 150 above that, and its own lower bud's
// first ledge was 18 above that bud's base.
test "buds rise with a stretched parent's ledges, and the stretch doesn't compound" {
  cluster = grow(two_steps(), Growth { ..sides_only, generations: 3, bud_height: 150 })
  expect places(cluster.generations[1]).last() == (140, 200, 3000)
  expect places(cluster.generations[2]).filter(place => place.0 > 140)
    == [(158, 425, 300), (182, 290, 900)]
  expect places(cluster.generations[3]).last() == (194, 317, 270)
  expect cluster.generations.map(spires => Int(spires[0].stretch)) == [100, 150, 150, 150]
}

test "at every size and Bud height, only a bud on the main tower is held back" {
  tower = profile_of([(100, 0), (200, 200), (80, 200), (80, 500), (20, 500), (0, 1000)])
  for largest in 45..=60 {
    for bud_height in 100..=200 {
      growth = Growth { ..sides_only, sizes: Sizes { smallest: 10, largest }, bud_height }
      check_buds(tower, growth)
      expect grow(tower, growth).generations[2].all(bud => bud.stretch == bud_height)
    }
  }
}

test "Bud height changes nothing but how tall the buds are, and how high they stand" (
  seeds: List<Corner>,
  growth: Growth,
) {
  tall = grow(tower_through(seeds), growth)
  plain = grow(tower_through(seeds), Growth { ..growth, bud_height: 100 })
  expect tall.seats == plain.seats and tall.ending == plain.ending
  expect tall.generations.map(without_heights) == plain.generations.map(without_heights)
}

fn without_heights(spires: List<Spire>) -> List<Spire> {
  spires.map(spire => Spire { ..spire, y: 0, stretch: 100 })
}

// A bud's parent, x, y, scale and stretch, and then its side that's to a wall: -1, 1, or 0 for
// neither.
type PlainBud = (Int, Int, Int, Int, Int, Int)

fn side_to_wall(spire: Spire) -> Int {
  Int(spire.walled_face == Face.right) - Int(spire.walled_face == Face.left)
}

fn check_buds(tower: Profile, growth: Growth) {
  cluster = grow(tower, growth)
  expect cluster.spire_count() <= 3000
  (seats, foot) = (plain_seats(tower, growth.grade, growth.sizes, growth.lean), plain_foot(tower))
  for number in 1..cluster.generations.size {
    // This is the plain way to grow a generation, which knows nothing of twins.
    var expected = List<PlainBud>()
    for position, parent in cluster.generations[number - 1] {
      for seat in seats {
        scale = parent.scale * seat.size / 100
        lost_to_rounding = foot * (parent.scale * seat.size % 100)
        var stretch = Int(growth.bud_height)
        while scale * stretch >= parent.scale * parent.stretch { stretch -= 1 }
        for side in -1..=1 {
          is_open = if side == 0 { growth.has_front_buds } else { side != side_to_wall(parent) }
          if scale < 150 or not is_open { continue }
          x = parent.x + side * (seat.x * parent.scale + Int(seat.leans) * lost_to_rounding)
          y = parent.y + seat.y * parent.scale * parent.stretch
          expected.push((position, x, y, scale, stretch, -side * Int(seat.leans)))
        }
      }
    }

    buds = cluster.generations[number]
    found = buds.map(bud => {
      parent = bud.origin?.parent else -1
      (parent, bud.x, bud.y, Int(bud.scale), Int(bud.stretch), side_to_wall(bud))
    })

    expect found.sorted() == expected.sorted()
  }
}

test "each seat of each spire gets exactly one bud to each open face" (
  seeds: List<Corner>,
  growth: Growth,
) {
  check_buds(tower_through(seeds), Growth { ..growth, lean: 0 })
  check_buds(tower_through(seeds), Growth { ..growth, bud_height: 100 })
  check_buds(tower_through(seeds), growth)
}
