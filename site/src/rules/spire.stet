// One spire of a cluster, and how a bud is placed on it. Everything is in whole numbers, so the
// rules hold exactly and not just to within rounding.
import ./ledges { Ledge }
import ./seats { Seat, fits }

// The main tower's scale.
pub const full_scale = 10_000

// How many of a spire's `x` or `y` make one of the profile's units.
pub const per_unit = 100 * full_scale

pub type Scale = Int where 1 <= it <= full_scale

// A ledge runs right round its tower, so it's as deep at the front as it is wide at the sides.
pub type Face = left | front | right

table Face.direction(self) -> Int {
  :left  => -1
  :front => 0
  :right => 1
}

// `parent` is a position in the generation before, and `seat` is one among the cluster's seats.
pub data Origin { parent: Int, seat: Int, face: Face }

// `x` and `y` are the middle of its base. `twin` is the position of its mirror image in its own
// generation, and a spire that's on the front of every ancestor is its own twin.
pub data Spire { x: Int, y: Int, scale: Scale, twin: Int, origin: Origin? }

pub const main_tower = Spire { x: 0, y: 0, scale: full_scale, twin: 0, origin: none }

// A spire smaller than this would be under 4 mm tall on A4 paper, where a pen only makes a blot.
pub const min_scale = 150

// The seat's bud would be at least 1.5% of the main tower.
pub spec fn is_large_enough(parent: Spire, seat: Seat) -> Bool {
  parent.scale * seat.size * 10 >= 15 * full_scale
}

pub fn Spire.can_bear(self, seat: Seat) -> Bool {
  claim result == is_large_enough(self, seat)

  @scale * seat.size / 100 >= min_scale
}

pub fn Spire.bud(self, seat: Seat, origin: Origin, twin: Int) -> Spire {
  require @can_bear(seat)
  claim result.scale < @scale and is_seated(result, self, seat, origin.face)
  claim every foot: Int {
    if foot > 0 and fits(seat, foot, 0) { stands_on(result, self, seat.ledge, origin.face, foot) }
  }

  Spire {
    x: @x + origin.face.direction() * seat.x * @scale,
    y: @y + seat.y * @scale,
    scale: @scale * seat.size / 100,
    twin,
    origin,
  }
}

// The bud is just where the seat is on this face of its parent, and has the seat's size, rounded
// down.
pub spec fn is_seated(bud: Spire, parent: Spire, seat: Seat, face: Face) -> Bool {
  is_in_line = match face {
    :left => parent.x - bud.x == seat.x * parent.scale
    :front => bud.x == parent.x
    :right => bud.x - parent.x == seat.x * parent.scale
  }

  is_in_line
    and bud.y - parent.y == seat.y * parent.scale
    and 100 * bud.scale <= seat.size * parent.scale < 100 * (bud.scale + 1)
}

// The whole of the bud's base is on this ledge of the parent. It says nothing of how buds are
// placed or sized, only where the two bases and the ledge's ends have come to be.
pub spec fn stands_on(bud: Spire, parent: Spire, ledge: Ledge, face: Face, foot: Int) -> Bool {
  half_base = 100 * foot * bud.scale
  inner = 100 * ledge.inner.x * parent.scale
  outer = 100 * ledge.outer.x * parent.scale
  is_within_ends = match face {
    :left => parent.x - outer <= bud.x - half_base and bud.x + half_base <= parent.x - inner
    :front => bud.x == parent.x and 2 * half_base <= outer - inner
    :right => parent.x + inner <= bud.x - half_base and bud.x + half_base <= parent.x + outer
  }

  is_within_ends
    and 100 * ledge.outer.y * parent.scale <= bud.y - parent.y <= 100 * ledge.inner.y * parent.scale
}
