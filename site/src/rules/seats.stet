// Decides which ledges get a bud, how large it is, and where it stands.
import ./headroom { has_headroom, is_clear_above }
import ./ledges { Grade, Ledge, find_ledges, is_below, is_in_the_open, is_ledge_of, lies_on }
import ./profile { Profile }

// A bud's size, as a percentage of its parent's.
pub type BudSize = Int where 5 <= it <= 60

// A bud shrinks from `largest` to fit its ledge, but no further than `smallest`.
pub data Sizes { smallest: BudSize, largest: BudSize } where smallest <= largest

// The largest share of a bud's base that its parent's wall may cut away, as a percentage.
pub type Lean = Int where 0 <= it <= 80

// `x` and `y` are the middle of the bud's uncut base, in hundredths of the profile's units.
pub data Seat { ledge: Ledge, size: BudSize, x: Int, y: Int, leans: Bool }

// A bud that leans has room, and its outer edge is at the ledge's outer end. One that stands free
// has both ends of its base over the ledge, and is at the ledge's height.
pub spec fn fits(seat: Seat, foot: Int, lean: Int) -> Bool {
  if seat.leans {
    return has_room(seat.ledge, foot, seat.size, lean)
      and seat.x + foot * seat.size == seat.ledge.outer.x * 100
      and seat.y == seat.ledge.outer.y * 100 <= seat.ledge.inner.y * 100
  }

  seat.ledge.inner.x * 100 <= seat.x - foot * seat.size
    and seat.x + foot * seat.size <= seat.ledge.outer.x * 100
    and seat.ledge.outer.y * 100 <= seat.y <= seat.ledge.inner.y * 100
}

// The ledge is as wide as what the wall has to leave of the base, and the uncut base would stop at
// the center line, or short of it.
spec fn has_room(ledge: Ledge, foot: Int, size: Int, lean: Int) -> Bool {
  2 * foot * size * (100 - lean) <= (ledge.outer.x - ledge.inner.x) * 100 * 100
    and 2 * foot * size <= ledge.outer.x * 100
}

spec fn holds_whole_base(ledge: Ledge, foot: Int, size: Int) -> Bool {
  2 * foot * size <= (ledge.outer.x - ledge.inner.x) * 100
}

// The seat is for the largest bud that's allowed and fits. That stands free in the middle of its
// ledge if it can, and otherwise leans.
spec fn is_best(seat: Seat, foot: Int, sizes: Sizes, lean: Int) -> Bool {
  fits(seat, foot, lean)
    and seat.leans == not holds_whole_base(seat.ledge, foot, seat.size)
    and (seat.leans or seat.x - seat.ledge.inner.x * 100 == seat.ledge.outer.x * 100 - seat.x)
    and sizes.smallest <= seat.size <= sizes.largest
    and (seat.size == sizes.largest or not has_room(seat.ledge, foot, seat.size + 1, lean))
}

// Each seat is the best one on a ledge that shows and has headroom, and each such ledge that's wide
// enough for a bud has one.
pub spec fn are_seats_of(
  seats: [Seat],
  profile: Profile,
  grade: Int,
  sizes: Sizes,
  lean: Int,
) -> Bool {
  (corners, foot) = (profile.corners, profile.foot())
  are_sound = every seat in seats {
    is_ledge_of(seat.ledge, corners, grade)
      and is_in_the_open(seat.ledge, corners, grade)
      and is_clear_above(seat.ledge, corners)
      and is_best(seat, foot, sizes, lean)
  }

  are_sound and every ledge: Ledge {
    if is_ledge_of(ledge, corners, grade)
        and has_room(ledge, foot, sizes.smallest, lean)
        and is_clear_above(ledge, corners) {
      any seat in seats { seat.ledge == ledge }
    }
  }
}

// Each seat is higher than the one before, and on another ledge, so no two are in one place.
pub spec fn are_apart(seats: [Seat]) -> Bool {
  every later in 0..seats.size {
    every earlier in 0..later {
      seats[earlier].y < seats[later].y
        and seats[earlier].ledge.outer.y < seats[later].ledge.outer.y
    }
  }
}

spec fn is_under(seat: Seat, upper: Ledge) -> Bool {
  seat.ledge.outer.y * 100 <= seat.y < upper.outer.y * 100
}

// Seats the largest bud that fits, unless the ledge is too narrow.
pub fn seat_on(ledge: Ledge, profile: Profile, sizes: Sizes, lean: Lean) -> Seat? {
  proved require lies_on(ledge, profile.corners)
  claim (result is none) == not has_room(ledge, profile.foot(), sizes.smallest, lean)
  claim if result is some(seat) {
    seat.ledge == ledge and is_best(seat, profile.foot(), sizes, lean)
  }

  claim every upper: Ledge {
    if result is some(seat) and is_below(ledge, upper, profile.corners) { is_under(seat, upper) }
  }

  foot = Int(profile.foot())
  most_on_ledge = ledge.width() * 100 * 100 / (2 * foot * (100 - lean))
  most_beside_axis = ledge.outer.x * 100 / (2 * foot)
  size = min(min(most_on_ledge, most_beside_axis), sizes.largest)
  if size < sizes.smallest { return none }

  if 2 * foot * size > ledge.width() * 100 {
    (edge, level) = (ledge.outer.x * 100, ledge.outer.y * 100)
    return Seat { ledge, size, x: edge - foot * size, y: level, leans: true }
  }

  // On a slope the bud is sunk to the level of its outer edge, so that it never hangs in the air.
  x = (Int(ledge.outer.x) + ledge.inner.x) * 50
  y = height_in_hundredths(x + foot * size, ledge, profile)
  Seat { ledge, size, x, y, leans: false }
}

// How high the ledge is at `x`. Both are in hundredths.
fn height_in_hundredths(x: Int, ledge: Ledge, profile: Profile) -> Int {
  proved require lies_on(ledge, profile.corners)
  claim ledge.outer.y * 100 <= result <= ledge.inner.y * 100

  // A ledge that ends in a slope only gets to its full height at its very end.
  claim if x > ledge.inner.x * 100 and profile.corners[ledge.last - 1].y < ledge.inner.y {
    result < ledge.inner.y * 100
  }

  // A level edge may be buried under the slope that follows it, so only the slopes are asked.
  for i in ledge.first..ledge.last {
    (from, to) = (profile.corners[i], profile.corners[i + 1])
    if from.y == to.y or x <= to.x * 100 { continue }
    if x > from.x * 100 { return from.y * 100 }
    return from.y * 100 + (from.x * 100 - x) * (to.y - from.y) / (from.x - to.x)
  }

  ledge.inner.y * 100
}

// The seats on the right half of the tower, from the ground up.
pub fn find_seats(profile: Profile, grade: Grade, sizes: Sizes, lean: Lean) -> List<Seat> {
  claim are_seats_of(result, profile, grade, sizes, lean)
  claim are_apart(result)

  ledges = find_ledges(profile, grade)
  var seats = List<Seat>()
  for at, ledge in ledges {
    invariant every i in 0..at {
      if has_room(ledges[i], profile.foot(), sizes.smallest, lean)
          and is_clear_above(ledges[i], profile.corners) {
        any seat in seats { seat.ledge == ledges[i] }
      }
    }

    invariant every seat in seats {
      every i in at..ledges.size { is_under(seat, ledges[i]) }
    }

    if not has_headroom(ledge, profile) { continue }
    seat = seat_on(ledge, profile, sizes, lean) else continue
    seats.push(seat)
  }

  seats
}
