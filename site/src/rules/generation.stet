// Grows one generation of buds from the one before.
import ./seats { Lean, Seat, fits }
import ./spire {
  Face, Origin, Spire, Stretch, is_fully_stretched, is_large_enough, is_seated, is_smaller,
  min_scale, stands_on,
}

// The bud names one parent, is narrower and shorter than it, and stands on one of its ledges.
pub spec fn descends_from(
  bud: Spire,
  parents: [Spire],
  seats: [Seat],
  foot: Int,
  lean: Int,
) -> Bool {
  origin = bud.origin else return false
  0 <= origin.parent < parents.size
    and 0 <= origin.seat < seats.size
    and is_smaller(bud, parents[origin.parent])
    and stands_on(bud, parents[origin.parent], seats[origin.seat].ledge, origin.face, foot, lean)
    and is_seated(bud, parents[origin.parent], seats[origin.seat], origin.face, foot)
}

// The bud is stretched as far as the Bud height and its own parent allow.
pub spec fn is_stretched(bud: Spire, parents: [Spire], bud_height: Int) -> Bool {
  origin = bud.origin else return false
  0 <= origin.parent < parents.size and is_fully_stretched(bud, parents[origin.parent], bud_height)
}

// There should be a bud at this place.
spec fn is_due(origin: Origin, parents: [Spire], seats: [Seat], has_front_buds: Bool) -> Bool {
  0 <= origin.parent < parents.size
    and 0 <= origin.seat < seats.size
    and (has_front_buds or origin.face != :front)
    and parents[origin.parent].walled_face != origin.face
    and is_large_enough(parents[origin.parent], seats[origin.seat])
}

spec fn count_at(origin: Origin, buds: [Spire]) -> Int { buds.count(bud => bud.origin == origin) }

// There's one bud wherever one is due, and none anywhere else.
pub spec fn is_whole(buds: [Spire], parents: [Spire], seats: [Seat], has_front_buds: Bool) -> Bool {
  every origin: Origin {
    count_at(origin, buds) == Int(is_due(origin, parents, seats, has_front_buds))
  }
}

// Every spire has a mirror image, and there are as many to the left of the axis as to its right.
pub spec fn is_symmetric(spires: [Spire]) -> Bool {
  spires.count(spire => spire.x < 0) == spires.count(spire => spire.x > 0)
    and every spire in spires {
      0 <= spire.twin < spires.size and mirrors(spire, spires[spire.twin])
    }
}

// Twins name each other, and are side by side in their generation.
pub spec fn are_paired(spires: [Spire]) -> Bool {
  every i, spire in spires {
    0 <= spire.twin < spires.size and i - 1 <= spire.twin <= i + 1 and spires[spire.twin].twin == i
  }
}

spec fn mirrors(one: Spire, other: Spire) -> Bool {
  is_alike = one.scale == other.scale and one.stretch == other.stretch
  one.x == -other.x and one.y == other.y and is_alike and match one.walled_face {
    none => other.walled_face is none
    some(face) => face != :front and other.walled_face == opposite(face)
  }
}

spec fn is_sound(buds: [Spire], parents: [Spire], seats: [Seat], foot: Int, lean: Int) -> Bool {
  is_symmetric(buds) and every bud in buds { descends_from(bud, parents, seats, foot, lean) }
}

// How many buds a whole generation has.
pub spec fn due_count(parents: [Spire], seats: [Seat], has_front_buds: Bool) -> Int {
  parents.sum(parent => due_on(parent, seats, has_front_buds))
}

spec fn due_on(parent: Spire, seats: [Seat], has_front_buds: Bool) -> Int {
  open_faces = 1 + Int(parent.walled_face is none) + Int(has_front_buds)
  open_faces * seats.count(seat => is_large_enough(parent, seat))
}

// How many buds `next_generation` would give.
pub fn count_buds(parents: [Spire], seats: [Seat], has_front_buds: Bool) -> Int {
  claim result == due_count(parents, seats, has_front_buds)
  claim result > 0 or every parent in parents {
    every seat in seats { not is_large_enough(parent, seat) }
  }

  faces = if has_front_buds { 3 } else { 2 }
  parents.sum(parent => {
    open_faces = if parent.walled_face is none { faces } else { faces - 1 }
    open_faces * seats.count(seat => parent.can_bear(seat))
  })
}

pub fn next_generation(
  parents: [Spire],
  seats: [Seat],
  foot: Int,
  lean: Lean,
  bud_height: Stretch,
  has_front_buds: Bool,
) -> List<Spire> {
  proved require is_symmetric(parents) and are_paired(parents)
  proved require foot > 0 and every seat in seats { fits(seat, foot, lean) }
  claim is_sound(result, parents, seats, foot, lean) and are_paired(result)
  claim is_whole(result, parents, seats, has_front_buds)
  claim result.size == due_count(parents, seats, has_front_buds)
  claim every bud in result {
    bud.scale >= min_scale and is_stretched(bud, parents, bud_height)
  }

  var buds = List<Spire>()
  for parent in 0..parents.size {
    // The parents so far have their buds, and so do their twins, and no others.
    invariant is_grown_up_to(parent, 0, buds, parents, seats, has_front_buds)
    invariant buds.size == count_up_to(parent, parents, seats, has_front_buds)

    // The first of two twins adds the buds of both.
    Spire { twin, walled_face, .. } = parents[parent]
    if twin < parent { continue }

    for seat in 0..seats.size {
      invariant is_grown_up_to(parent, seat, buds, parents, seats, has_front_buds)
      invariant buds.size
        == count_up_to(parent, parents, seats, has_front_buds)
          + (1 + Int(twin != parent)) * due_on(parents[parent], seats[..seat], has_front_buds)

      if not parents[parent].can_bear(seats[seat]) { continue }
      if walled_face != Face.right {
        origin = Origin { parent, seat, face: :right }
        add_with_twin(edit buds, origin, parents, seats, foot, lean, bud_height)
      }

      if has_front_buds {
        origin = Origin { parent, seat, face: :front }
        add_with_twin(edit buds, origin, parents, seats, foot, lean, bud_height)
      }

      // A spire that's its own twin got its left bud with its right one.
      if walled_face != Face.left and twin != parent {
        origin = Origin { parent, seat, face: :left }
        add_with_twin(edit buds, origin, parents, seats, foot, lean, bud_height)
      }
    }
  }

  buds
}

// The buds are those that are added before `next_generation` gets to this seat of this parent.
spec fn is_grown_up_to(
  parent: Int,
  seat: Int,
  buds: [Spire],
  parents: [Spire],
  seats: [Seat],
  has_front_buds: Bool,
) -> Bool {
  every origin: Origin {
    count_at(origin, buds) == Int(
      is_due(origin, parents, seats, has_front_buds) and comes_before(origin, parent, seat, parents)
    )
  }
}

spec fn comes_before(origin: Origin, parent: Int, seat: Int, parents: [Spire]) -> Bool {
  twin = parents.get(origin.parent)?.twin else return false
  turn = min(origin.parent, twin)
  turn < parent or (turn == parent and origin.seat < seat)
}

// How many buds there are when `next_generation` gets to this parent. If it's the second of two
// twins, it has its own already.
spec fn count_up_to(parent: Int, parents: [Spire], seats: [Seat], has_front_buds: Bool) -> Int {
  require 0 <= parent <= parents.size

  is_second = parent < parents.size and parents[parent].twin < parent
  due_count(parents[..parent], seats, has_front_buds)
    + if is_second { due_on(parents[parent], seats, has_front_buds) } else { 0 }
}

// Adds a bud and its mirror image, which grows on the opposite face of the parent's twin.
fn add_with_twin(
  edit buds: List<Spire>,
  origin: Origin,
  parents: [Spire],
  seats: [Seat],
  foot: Int,
  lean: Lean,
  bud_height: Stretch,
) {
  proved require is_symmetric(parents) and is_sound(buds, parents, seats, foot, lean)
  proved require 0 <= origin.parent < parents.size and 0 <= origin.seat < seats.size
  proved require foot > 0 and fits(seats[origin.seat], foot, lean)
  proved require are_paired(parents) and are_paired(buds)
  proved require every bud in buds { is_stretched(bud, parents, bud_height) }
  claim is_sound(buds, parents, seats, foot, lean) and are_paired(buds)
  claim every bud in buds { is_stretched(bud, parents, bud_height) }
  spec image = mirror_image(origin, parents)
  claim every other: Origin {
    count_at(other, buds) == count_at(other, old buds) + Int(other == origin or other == image)
  }

  seat = seats[origin.seat]
  parent = parents[origin.parent]
  mirrored = mirror_image(origin, parents)
  position = buds.size
  if mirrored == origin {
    buds.push(parent.bud(seat, foot, bud_height, origin, position))
  } else {
    buds.push(parent.bud(seat, foot, bud_height, origin, position + 1))
    buds.push(parents[parent.twin].bud(seat, foot, bud_height, mirrored, position))
  }
}

fn mirror_image(origin: Origin, parents: [Spire]) -> Origin {
  Origin { ..origin, parent: parents[origin.parent].twin, face: opposite(origin.face) }
}

table opposite(face: Face) -> Face {
  :left  => :right
  :front => :front
  :right => :left
}
