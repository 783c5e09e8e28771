import ./model { PlainSeat, plain_seats }
import ./profile { Corner }
import ./samples {
  profile_of, slit_tower, small_towers, three_steps, tower_through, two_steps, usual_grade,
}

fn sizes_seated(smallest: BudSize, largest: BudSize) -> List<Int> {
  find_seats(two_steps(), 0, Sizes { smallest, largest }, 0).map(seat => Int(seat.size))
}

test "a bud is as large as its ledge and the limit allow" {
  expect sizes_seated(5, 60) == [30, 10]
  expect sizes_seated(5, 25) == [25, 10]
}

test "a ledge that's too narrow for the smallest bud stays bare" {
  expect sizes_seated(10, 60) == [30, 10]
  expect sizes_seated(11, 60) == [30]
  expect sizes_seated(31, 60) == []
}

test "a bud stands in the middle of its ledge" {
  seats = find_seats(two_steps(), 0, Sizes { smallest: 5, largest: 20 }, 0)
  expect seats.map(seat => (seat.x, seat.y)) == [(14_000, 20_000), (6_000, 50_000)]
}

test "on a slope, a bud's outer edge touches the ground under it" {
  // The slope bends at (180, 102). The base runs from 130 to 170, where the slope is 106 high.
  sloped = profile_of([(200, 0), (200, 100), (180, 102), (100, 134), (0, 900)])
  seats = find_seats(sloped, 50, Sizes { smallest: 10, largest: 10 }, 0)
  expect seats.map(seat => (seat.x, seat.y)) == [(15_000, 10_600)]
}

test "a bud stands on the slope that shows, and not on a level edge that's buried under it" {
  folded = profile_of([(200, 0), (200, 200), (50, 200), (180, 200), (20, 240), (0, 900)])
  seats = find_seats(folded, 50, Sizes { smallest: 10, largest: 10 }, 0)
  expect seats.map(seat => (seat.x, seat.y)) == [(11_000, 21_250)]
}

const usual_sizes = Sizes { smallest: 10, largest: 40 }

fn sizes_on_three_steps(lean: Lean) -> List<Int> {
  find_seats(three_steps(), usual_grade, usual_sizes, lean).map(seat => Int(seat.size))
}

test "the more a bud may lean, the larger it is, until it would cross the center line" {
  expect sizes_on_three_steps(16) == []
  expect sizes_on_three_steps(17) == [10, 10, 10]
  expect sizes_on_three_steps(75) == [33, 33, 33]
  expect sizes_on_three_steps(80) == [40, 40, 33]
}

test "a ledge stays bare if the smallest bud would cross the center line" {
  expect find_seats(three_steps(), usual_grade, Sizes { smallest: 34, largest: 40 }, 80).size == 2
}

test "a bud whose whole base fits stands free, however far it may lean" {
  seats = find_seats(two_steps(), usual_grade, Sizes { smallest: 10, largest: 30 }, each(50, 80))
  expect seats.map(seat => (Int(seat.size), seat.x, seat.leans))
    == [(30, 14_000, false), (20, 4_000, true)]
}

test "a bud that leans on a slope rises from its outer end" {
  sloped = profile_of([(200, 0), (200, 200), (160, 220), (160, 600), (0, 1000)])
  seats = find_seats(sloped, usual_grade, usual_sizes, 75)
  expect seats.map(seat => (Int(seat.size), seat.x, seat.y)) == [(40, 12_000, 20_000)]
}

fn check_seats(tower: Profile, grade: Grade, sizes: Sizes, lean: Lean = 0) {
  seats = find_seats(tower, grade, sizes, lean)
  expect seats.map(seat => PlainSeat { x: seat.x, y: seat.y, size: seat.size, leans: seat.leans })
    == plain_seats(tower, grade, sizes, lean)
}

test "the seats are those of the plain model" (
  seeds: List<Corner>,
  grade: Grade,
  sizes: Sizes,
  lean: Lean,
) {
  check_seats(tower_through(seeds), grade, sizes)
  check_seats(tower_through(seeds), grade, sizes, lean)
}

test "the seats are those of the plain model, however a few corners double back" {
  sizes = each(Sizes { smallest: 5, largest: 10 }, Sizes { smallest: 30, largest: 60 })
  lean = each(0, 75)
  for tower in small_towers(4) { check_seats(tower, 50, sizes, lean) }
}

test "the seats are those of the plain model among slits" (
  seeds: List<Corner>,
  grade: Grade,
  sizes: Sizes,
  lean: Lean,
) {
  check_seats(slit_tower(seeds), grade, sizes)
  check_seats(slit_tower(seeds), grade, sizes, lean)
}

test "the seats are those of the plain model under each eave that's close to a ledge's middle" {
  (inner, rise) = (each(40, 41), each(0, 1, 7, 20))
  for wall in 0..=11 {
    for eave_rise in 0..=12 {
      for reach in [69, 70, 71, 100, 130] {
        y = 100 + rise + wall
        tower = profile_of([
          (100, 0),
          (100, 100),
          (inner, 100 + rise),
          (inner, y),
          (reach, y + eave_rise),
          (0, 900),
        ])
        check_seats(tower, 50, Sizes { smallest: 5, largest: 60 })
      }
    }
  }
}

// Both the slope and the eave over it are at a third of their height there, so 3⅓ and 13⅓ up.
test "headroom is measured exactly, and from the slope's surface, however the bud is sunk" {
  (reach, count) = each((150, 1), (151, 0))
  tower = profile_of([(50, 0), (120, 100), (90, 100), (0, 110), (15, 110), (reach, 120), (0, 900)])
  expect find_seats(tower, 50, Sizes { smallest: 5, largest: 60 }, 0).size == count
}

test "a shelf with no thickness takes the headroom of a slope just under it" {
  tower = profile_of([(10, 0), (105, 100), (30, 103), (105, 103), (30, 103), (0, 900)])
  sizes = Sizes { smallest: 5, largest: 5 }
  expect find_seats(tower, 4, sizes, 0).map(seat => seat.y) == [10_300]
  check_seats(tower, 4, sizes)
}
