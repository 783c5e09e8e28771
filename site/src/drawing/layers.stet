// Puts a cluster's spires in order, from the one at the back to the one in front.
import ../rules/cluster { Cluster }
import ../rules/profile { Profile }
import ../rules/spire { Origin, Spire, Stretch, full_scale, per_unit, per_unit_up, unstretched }
import ./lines { Point }

// Carving on anything smaller would clog into a blot.
const min_carved_scale = 0.06

// One spire, as it's drawn. The main tower has a scale of 1, and is generation 0.
pub data Layer { x: F64, y: F64, scale: F64, stretch: Stretch = unstretched, generation: Int }

pub data Bounds { left: F64, right: F64, bottom: F64, top: F64 }

// A bud that leans on the left or right is just behind its parent, with all that grows on it, and
// any other is in front. Either way, lower buds are in front of higher ones. So each spire is
// sorted by the ranks of its ancestors, then its own, and then a 0 for where it comes among its own
// buds.
pub fn back_to_front(cluster: Cluster) -> List<Layer> {
  var ranked = List<(List<Int>, Layer)>(), parents_ranks = List<List<Int>>()
  for generation, spires in cluster.generations {
    ranks = spires.map(spire => {
      origin = spire.origin else return List<Int>()
      parent = cluster.generations[generation - 1][origin.parent]
      is_behind = spire.walled_face is not none
      tier = if is_behind { -1 - origin.seat } else { cluster.seats.size - origin.seat }
      parents_ranks[origin.parent] + [3 * tier + rank_on_ledge(origin, parent)]
    })

    for i, spire in spires { ranked.push((ranks[i] + [0], layer_for(spire, generation))) }
    parents_ranks = ranks
  }

  ranked.sort_by(entry => entry.0[..])
  ranked.map(entry => entry.1)
}

// Of the buds on one ledge, the front one is nearest, and then the one further from the main axis.
// Going by the axis, and not by left and right, keeps the two halves of the picture alike.
fn rank_on_ledge(origin: Origin, parent: Spire) -> Int {
  is_outer = (origin.face == :left) == (parent.x < 0)
  if origin.face == :front { 2 } else if is_outer { 1 } else { 0 }
}

fn layer_for(spire: Spire, generation: Int) -> Layer {
  Layer {
    x: F64(spire.x) / F64(per_unit),
    y: F64(spire.y) / F64(per_unit_up),
    scale: F64(spire.scale) / F64(full_scale),
    stretch: spire.stretch,
    generation,
  }
}

// What a spire's heights are multiplied by, as well as by its scale.
pub fn height_factor(stretch: Stretch) -> F64 { F64(stretch) / 100.0 }

pub fn Layer.can_be_carved(self) -> Bool { @scale >= min_carved_scale }

// Where a point of the main tower comes to be on this spire.
pub fn Layer.place(self, point: Point) -> Point {
  Point { x: @x + point.x * @scale, y: @y + point.y * @scale * height_factor(@stretch) }
}

// The opposite of `place`.
pub fn Layer.unplace(self, point: Point) -> Point {
  Point { x: (point.x - @x) / @scale, y: (point.y - @y) / (@scale * height_factor(@stretch)) }
}

pub fn Bounds.around(a: Point, b: Point) -> Bounds {
  Bounds { left: min(a.x, b.x), right: max(a.x, b.x), bottom: min(a.y, b.y), top: max(a.y, b.y) }
}

// Boxes that only meet count too, even if rounding has left them a hair apart.
pub fn Bounds.touches(self, other: Bounds) -> Bool {
  hair = 0.000001
  @left <= other.right + hair
    and other.left <= @right + hair
    and @bottom <= other.top + hair
    and other.bottom <= @top + hair
}

// The box round each spire.
pub fn bounds_of(layers: [Layer], profile: Profile) -> List<Bounds> {
  (reach, height) = (F64(profile.reach()), F64(profile.height()))
  layers.map(layer => Bounds {
    left: layer.x - reach * layer.scale,
    right: layer.x + reach * layer.scale,
    bottom: layer.y,
    top: layer.y + height * layer.scale * height_factor(layer.stretch),
  })
}

// How far the whole cluster goes out from the axis, and up from the ground.
pub fn extent(layers: [Layer], profile: Profile) -> Point {
  var furthest = Point { x: 0.0, y: 0.0 }
  for bounds in bounds_of(layers, profile) {
    furthest = Point { x: max(furthest.x, bounds.right), y: max(furthest.y, bounds.top) }
  }

  furthest
}
