// Finds the ledges and gentle slopes of a profile.
import ./profile { Corner, Profile }

// How far a slope rises for each 100 that it runs inward.
pub type Grade = Int where 0 <= it <= 1000

// The stretch of a profile from corner number `first` to corner number `last`.
pub data Ledge { first: Int, last: Int, outer: Corner, inner: Corner }

pub fn Ledge.width(self) -> Int { Int(@outer.x) - @inner.x }

pub spec fn lies_on(ledge: Ledge, corners: [Corner]) -> Bool {
  0 <= ledge.first < ledge.last < corners.size
    and ledge.outer == corners[ledge.first]
    and ledge.inner == corners[ledge.last]
}

// The ledge is really part of this outline, and runs inward all the way, at a grade or less.
pub spec fn is_ledge_of(ledge: Ledge, corners: [Corner], grade: Int) -> Bool {
  lies_on(ledge, corners)
    and ledge.inner.x < ledge.outer.x
    and ledge.outer.y <= ledge.inner.y
    and every i in ledge.first..ledge.last {
      corners[i + 1].x < corners[i].x
        and (corners[i + 1].y - corners[i].y) * 100 <= grade * (corners[i].x - corners[i + 1].x)
    }
}

fn is_gentle(from: Corner, to: Corner, grade: Grade) -> Bool {
  run = Int(from.x) - to.x
  rise = Int(to.y) - from.y
  run > 0 and rise * 100 <= grade * run
}

// Lists the ledges from the ground up. Gentle edges that follow each other make one ledge.
pub fn find_ledges(profile: Profile, grade: Grade) -> List<Ledge> {
  claim every ledge in result { is_ledge_of(ledge, profile.corners, grade) }

  // No two ledges share so much as a corner.
  claim every i in 1..result.size { result[i - 1].last < result[i].first }

  corners = profile.corners
  var ledges = List<Ledge>(), first = 0
  for last in 0..corners.size {
    if last + 1 < corners.size and is_gentle(corners[last], corners[last + 1], grade) { continue }
    if first < last {
      ledges.push(Ledge { first, last, outer: corners[first], inner: corners[last] })
    }

    first = last + 1
  }

  ledges
}
