// One spire of a cluster, and how a bud is placed on it. Everything is in whole numbers, so the
// rules hold exactly and not just to within rounding.
import ./ledges { Ledge }
import ./seats { Lean, Seat, fits }

// The main tower's scale.
pub const full_scale = 10_000

// How many of a spire's `x` make one of the profile's units.
pub const per_unit = 100 * full_scale

// Its `y` is finer, so that a bud's place on a stretched parent needs no rounding.
pub const per_unit_up = 100 * per_unit

pub type Scale = Int where 1 <= it <= full_scale

// How tall a spire is for its width, as a percentage of how tall the outline is for its own.
pub type Stretch = Int where 100 <= it <= 200

pub const unstretched = 100

// A ledge runs right round its tower, so it's as deep at the front as it is wide at the sides.
pub type Face = left | front | right

table Face.direction(self) -> Int {
  :left  => -1
  :front => 0
  :right => 1
}

// `parent` is a position in the generation before, and `seat` is one among the cluster's seats.
pub data Origin { parent: Int, seat: Int, face: Face }

// `x` and `y` are the middle of its base. `twin` is the position of its mirror image in its own
// generation, and a spire that's on the front of every ancestor is its own twin. If it leans on its
// parent's left or right, `walled_face` is its own side that faces that wall, and grows no buds.
pub data Spire {
  x: Int,
  y: Int,
  scale: Scale,
  stretch: Stretch,
  twin: Int,
  origin: Origin?,
  walled_face: Face? = none,
}

table face_to_wall(leans: Bool, on_parent: Face) -> Face? {
  true | :left  => Face.right
  true | :right => Face.left
  _    | _      => none
}

pub const main_tower = Spire {
  x: 0,
  y: 0,
  scale: full_scale,
  stretch: unstretched,
  twin: 0,
  origin: none,
}

// A spire smaller than this would be under 4 mm tall on A4 paper, where a pen only makes a blot.
pub const min_scale = 150

// The seat's bud would be at least 1.5% of the main tower.
pub spec fn is_large_enough(parent: Spire, seat: Seat) -> Bool {
  parent.scale * seat.size * 10 >= 15 * full_scale
}

pub fn Spire.can_bear(self, seat: Seat) -> Bool {
  claim result == is_large_enough(self, seat)

  @scale * seat.size / 100 >= min_scale
}

// The seat's bud gets the Bud height, or else the most that leaves it shorter than this spire.
pub fn Spire.stretch_on(self, seat: Seat, bud_height: Stretch) -> Stretch {
  require @can_bear(seat)

  scale = @scale * seat.size / 100
  min(bud_height, (@scale * @stretch - 1) / scale)
}

pub fn Spire.bud(
  self,
  seat: Seat,
  foot: Int,
  bud_height: Stretch,
  origin: Origin,
  twin: Int,
) -> Spire {
  require @can_bear(seat)
  claim is_smaller(result, self) and is_seated(result, self, seat, origin.face, foot)
  claim is_fully_stretched(result, self, bud_height)
  claim every lean: Lean {
    if foot > 0 and fits(seat, foot, lean) {
      stands_on(result, self, seat.ledge, origin.face, foot, lean)
    }
  }

  // The scale is rounded down. If a leaning bud shrank toward its middle, which may be inside the
  // wall, it could lose more of its base than Lean allows. So it's placed by its outer edge.
  scale = @scale * seat.size / 100
  offset = if seat.leans {
    100 * (seat.ledge.outer.x * @scale - foot * scale)
  } else {
    seat.x * @scale
  }

  bud = Spire {
    x: @x + origin.face.direction() * offset,
    y: @y + seat.y * @scale * @stretch,
    scale,
    stretch: @stretch_on(seat, bud_height),
    twin,
    origin,
    walled_face: face_to_wall(seat.leans, origin.face),
  }

  prove every lean: Lean {
    if foot > 0 and fits(seat, foot, lean) {
      stands_on(bud, self, seat.ledge, origin.face, foot, lean)
    }
  } by {
    if foot > 0 and fits(seat, foot, lean) {
      fits_when_scaled(bud, self, seat, origin.face, foot, lean)
    }
  }

  bud
}

// The bud is both narrower and shorter than its parent.
pub spec fn is_smaller(bud: Spire, parent: Spire) -> Bool {
  bud.scale < parent.scale and bud.scale * bud.stretch < parent.scale * parent.stretch
}

// The bud has the Bud height, or has less because one more percent would make it as tall as its
// parent.
pub spec fn is_fully_stretched(bud: Spire, parent: Spire, bud_height: Int) -> Bool {
  bud.stretch == bud_height
    or (bud.stretch < bud_height and bud.scale * (bud.stretch + 1) >= parent.scale * parent.stretch)
}

// The bud is just where the seat is on this face of its parent, and has the seat's size, rounded
// down. If it leans on the left or right, its outer edge is at the ledge's outer end, and its other
// side is to the wall.
pub spec fn is_seated(bud: Spire, parent: Spire, seat: Seat, face: Face, foot: Int) -> Bool {
  half_base = 100 * foot * bud.scale
  outer = 100 * seat.ledge.outer.x * parent.scale
  is_in_line = match face {
    :left if seat.leans => bud.x - half_base == parent.x - outer
    :left => parent.x - bud.x == seat.x * parent.scale
    :front => bud.x == parent.x
    :right if seat.leans => bud.x + half_base == parent.x + outer
    :right => bud.x - parent.x == seat.x * parent.scale
  }

  is_in_line
    and (bud.walled_face == Face.left) == (seat.leans and face == :right)
    and (bud.walled_face == Face.right) == (seat.leans and face == :left)
    and bud.walled_face != Face.front
    and bud.y - parent.y == seat.y * parent.scale * parent.stretch
    and 100 * bud.scale <= seat.size * parent.scale < 100 * (bud.scale + 1)
}

// The wall cuts away at most `lean` percent of the bud's base, and all the rest is on this ledge of
// the parent. Even uncut, the base wouldn't pass the parent's center line. This says nothing of how
// buds are placed or sized, only where the two bases and the ledge's ends have come to be.
pub spec fn stands_on(
  bud: Spire,
  parent: Spire,
  ledge: Ledge,
  face: Face,
  foot: Int,
  lean: Int,
) -> Bool {
  half_base = 100 * foot * bud.scale
  inner = 100 * ledge.inner.x * parent.scale
  outer = 100 * ledge.outer.x * parent.scale
  lowest = 100 * ledge.outer.y * parent.scale * parent.stretch
  highest = 100 * ledge.inner.y * parent.scale * parent.stretch

  // How far out from its parent's center line the bud's middle is. A front view has no depth, so a
  // front bud is taken to be as far forward as its ledge allows.
  middle = match face {
    :left => parent.x - bud.x
    :front => outer - half_base
    :right => bud.x - parent.x
  }

  cut_away = inner - (middle - half_base)
  100 * cut_away <= lean * 2 * half_base
    and middle + half_base <= outer
    and middle - half_base >= 0
    and (face != :front or bud.x == parent.x)
    and lowest <= bud.y - parent.y <= highest
}

// A bud that fits the main tower's ledge fits any spire's, though its scale is rounded down.
proof fn fits_when_scaled(
  bud: Spire,
  parent: Spire,
  seat: Seat,
  face: Face,
  foot: Int,
  lean: Lean,
) {
  require foot > 0 and fits(seat, foot, lean) and is_seated(bud, parent, seat, face, foot)
  claim stands_on(bud, parent, seat.ledge, face, foot, lean)

  spec unrounded = foot * seat.size * parent.scale
  spec width = seat.ledge.outer.x - seat.ledge.inner.x
  prove 2 * unrounded * (100 - lean) <= width * 10_000 * parent.scale
}
