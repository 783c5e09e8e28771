// Decides which ledges get a bud, how large it is, and where it stands.
import ./ledges { Grade, Ledge, find_ledges, is_ledge_of, lies_on }
import ./profile { Profile }

// A bud's size, as a percentage of its parent's.
pub type BudSize = Int where 5 <= it <= 60

// A bud shrinks from `largest` to fit its ledge, but no further than `smallest`.
pub data Sizes { smallest: BudSize, largest: BudSize } where smallest <= largest

// `x` and `y` are the middle of the bud's base, in hundredths of the profile's units.
pub data Seat { ledge: Ledge, size: BudSize, x: Int, y: Int }

// Both ends of the bud's base are over the ledge, and it's at the ledge's height.
pub spec fn fits(seat: Seat, foot: Int) -> Bool {
  seat.ledge.inner.x * 100 <= seat.x - foot * seat.size
    and seat.x + foot * seat.size <= seat.ledge.outer.x * 100
    and seat.ledge.outer.y * 100 <= seat.y <= seat.ledge.inner.y * 100
}

// Seats the largest bud that fits in the middle of the ledge, unless the ledge is too narrow.
pub fn seat_on(ledge: Ledge, profile: Profile, sizes: Sizes) -> Seat? {
  proved require lies_on(ledge, profile.corners)
  spec base = 2 * profile.foot()
  claim (result is none) == (base * sizes.smallest > ledge.width() * 100)
  claim if result is some(seat) {
    seat.ledge == ledge
      and fits(seat, profile.foot())
      and sizes.smallest <= seat.size <= sizes.largest
      and (seat.size == sizes.largest or base * (seat.size + 1) > ledge.width() * 100)
  }

  size = min(ledge.width() * 100 / (2 * Int(profile.foot())), sizes.largest)
  if size < sizes.smallest { return none }

  // On a slope the bud is sunk to the level of its outer edge, so that it never hangs in the air.
  x = (Int(ledge.outer.x) + ledge.inner.x) * 50
  y = height_at(x + profile.foot() * size, ledge, profile)
  Seat { ledge, size, x, y }
}

// How high the ledge is at `x`. Both are in hundredths.
fn height_at(x: Int, ledge: Ledge, profile: Profile) -> Int {
  proved require lies_on(ledge, profile.corners)
  claim ledge.outer.y * 100 <= result <= ledge.inner.y * 100

  // A level edge may be buried under the slope that follows it, so only the slopes are asked.
  for i in ledge.first..ledge.last {
    (from, to) = (profile.corners[i], profile.corners[i + 1])
    if from.y == to.y or x <= to.x * 100 { continue }
    if x > from.x * 100 { return from.y * 100 }
    return from.y * 100 + (from.x * 100 - x) * (to.y - from.y) / (from.x - to.x)
  }

  ledge.inner.y * 100
}

// The seats on the right half of the tower, from the ground up.
pub fn find_seats(profile: Profile, grade: Grade, sizes: Sizes) -> List<Seat> {
  claim every seat in result {
    is_ledge_of(seat.ledge, profile.corners, grade) and fits(seat, profile.foot())
  }

  find_ledges(profile, grade).filter_map(ledge => seat_on(ledge, profile, sizes))
}
