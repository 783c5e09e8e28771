// Grows one generation of buds from the one before.
import ./seats { Seat, fits }
import ./spire { Face, Origin, Spire, stands_on }

// The bud names one parent, is smaller than it, and stands on one of its ledges.
pub spec fn descends_from(bud: Spire, parents: [Spire], seats: [Seat], foot: Int) -> Bool {
  origin = bud.origin else return false
  0 <= origin.parent < parents.size
    and 0 <= origin.seat < seats.size
    and bud.scale < parents[origin.parent].scale
    and stands_on(bud, parents[origin.parent], seats[origin.seat].ledge, origin.face, foot)
}

// Every spire has a mirror image, and there are as many to the left of the axis as to its right.
pub spec fn is_symmetric(spires: [Spire]) -> Bool {
  spires.count(spire => spire.x < 0) == spires.count(spire => spire.x > 0)
    and every spire in spires {
      0 <= spire.twin < spires.size and mirrors(spire, spires[spire.twin])
    }
}

spec fn mirrors(one: Spire, other: Spire) -> Bool {
  one.x == -other.x and one.y == other.y and one.scale == other.scale
}

spec fn is_sound(buds: [Spire], parents: [Spire], seats: [Seat], foot: Int) -> Bool {
  is_symmetric(buds) and every bud in buds { descends_from(bud, parents, seats, foot) }
}

// How many buds `next_generation` would give.
pub fn count_buds(parents: [Spire], seats: [Seat], has_front_buds: Bool) -> Int {
  faces = if has_front_buds { 3 } else { 2 }
  faces * parents.sum(parent => seats.count(seat => parent.can_bear(seat)))
}

pub fn next_generation(
  parents: [Spire],
  seats: [Seat],
  foot: Int,
  has_front_buds: Bool,
) -> List<Spire> {
  proved require is_symmetric(parents)
  proved require foot > 0 and every seat in seats { fits(seat, foot) }
  claim is_sound(result, parents, seats, foot)

  var buds = List<Spire>()
  for parent in 0..parents.size {
    for seat in 0..seats.size {
      if not parents[parent].can_bear(seats[seat]) { continue }
      add_with_twin(edit buds, Origin { parent, seat, face: :right }, parents, seats, foot)

      // The first of two twins adds the front buds of both.
      if has_front_buds and parent <= parents[parent].twin {
        add_with_twin(edit buds, Origin { parent, seat, face: :front }, parents, seats, foot)
      }
    }
  }

  buds
}

// Adds a bud and its mirror image, which grows on the opposite face of the parent's twin.
fn add_with_twin(
  edit buds: List<Spire>,
  origin: Origin,
  parents: [Spire],
  seats: [Seat],
  foot: Int,
) {
  proved require is_symmetric(parents) and is_sound(buds, parents, seats, foot)
  proved require 0 <= origin.parent < parents.size and 0 <= origin.seat < seats.size
  proved require foot > 0 and fits(seats[origin.seat], foot)
  claim is_sound(buds, parents, seats, foot)

  seat = seats[origin.seat]
  parent = parents[origin.parent]
  mirrored = Origin { ..origin, parent: parent.twin, face: opposite(origin.face) }
  position = buds.size
  if mirrored == origin {
    buds.push(parent.bud(seat, origin, position))
  } else {
    buds.push(parent.bud(seat, origin, position + 1))
    buds.push(parents[parent.twin].bud(seat, mirrored, position))
  }
}

table opposite(face: Face) -> Face {
  :left  => :right
  :front => :front
  :right => :left
}
