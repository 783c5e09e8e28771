import ./model { PlainSeat, plain_seats }
import ./profile { Corner }
import ./samples { profile_of, small_towers, tower_through, two_steps }

fn sizes_seated(smallest: BudSize, largest: BudSize) -> List<Int> {
  find_seats(two_steps(), 0, Sizes { smallest, largest }).map(seat => Int(seat.size))
}

test "a bud is as large as its ledge and the limit allow" {
  expect sizes_seated(5, 60) == [30, 10]
  expect sizes_seated(5, 25) == [25, 10]
}

test "a ledge that's too narrow for the smallest bud stays bare" {
  expect sizes_seated(10, 60) == [30, 10]
  expect sizes_seated(11, 60) == [30]
  expect sizes_seated(31, 60) == []
}

test "a bud stands in the middle of its ledge" {
  seats = find_seats(two_steps(), 0, Sizes { smallest: 5, largest: 20 })
  expect seats.map(seat => (seat.x, seat.y)) == [(14_000, 20_000), (6_000, 50_000)]
}

test "on a slope, a bud's outer edge touches the ground under it" {
  // The slope bends at (180, 102). The base runs from 130 to 170, where the slope is 106 high.
  sloped = profile_of([(200, 0), (200, 100), (180, 102), (100, 134), (0, 900)])
  seats = find_seats(sloped, 50, Sizes { smallest: 10, largest: 10 })
  expect seats.map(seat => (seat.x, seat.y)) == [(15_000, 10_600)]
}

test "a bud stands on the slope that shows, and not on a level edge that's buried under it" {
  folded = profile_of([(200, 0), (200, 200), (50, 200), (180, 200), (20, 240), (0, 900)])
  seats = find_seats(folded, 50, Sizes { smallest: 10, largest: 10 })
  expect seats.map(seat => (seat.x, seat.y)) == [(11_000, 21_250)]
}

fn check_seats(tower: Profile, grade: Grade, sizes: Sizes) {
  seats = find_seats(tower, grade, sizes)
  expect seats.map(seat => PlainSeat { x: seat.x, y: seat.y, size: seat.size })
    == plain_seats(tower, grade, sizes)
}

test "the seats are those of the plain model" (seeds: List<Corner>, grade: Grade, sizes: Sizes) {
  check_seats(tower_through(seeds), grade, sizes)
}

test "the same holds for every way that a few corners can double back" {
  sizes = each(Sizes { smallest: 5, largest: 10 }, Sizes { smallest: 30, largest: 60 })
  for tower in small_towers(4) { check_seats(tower, 50, sizes) }
}
