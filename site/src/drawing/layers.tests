import ../rules/cluster { Growth, grow }
import ../rules/profile { Corner }
import ../rules/samples { profile_of, sides_only, tower_through, two_steps }
import ../rules/seats { Sizes }
import ./lines { point_at }
import ./segments { hair }

test "lower buds are in front of higher ones, and a front bud is in front of its neighbors" {
  cluster = grow(two_steps(), Growth { ..sides_only, generations: 1, has_front_buds: true })
  expect back_to_front(cluster).map(layer => "{layer.x},{layer.y}")
    == ["0,0", "-60,500", "60,500", "0,500", "-140,200", "140,200", "0,200"]
}

test "a bud's own buds follow it, with the outer one in front" {
  layers = back_to_front(grow(two_steps(), sides_only))
  expect layers[..7].map(layer => "{layer.generation}:{layer.x}")
    == ["0:0", "1:-60", "2:-46", "2:-74", "1:60", "2:46", "2:74"]
}

test "buds that lean on the left or right are behind their parent, with the lower ones in front" {
  growth = Growth { ..sides_only, generations: 1, lean: 50, has_front_buds: true }
  expect back_to_front(grow(two_steps(), growth)).map(layer => "{layer.x},{layer.y}")
    == ["-40,500", "40,500", "-100,200", "100,200", "0,0", "0,500", "0,200"]
}

// The lower bud stands free, and the upper one leans.
test "all that grows on a leaning bud goes behind with it, and no further back than its parent" {
  growth = Growth { ..sides_only, sizes: Sizes { smallest: 10, largest: 30 }, lean: 50 }
  on_right = back_to_front(grow(two_steps(), growth)).filter(layer => layer.x >= 0.0)
  expect on_right.map(layer => "{layer.generation}:{layer.x}")
    == ["2:48", "1:40", "2:68", "0:0", "2:128", "2:152", "1:140", "2:98", "2:182"]
}

test "the extent takes in buds that rise above the main tower" {
  roofed = profile_of([(100, 0), (200, 300), (0, 300)])
  layers = back_to_front(grow(roofed, Growth { ..sides_only, generations: 1 }))
  expect extent(layers, roofed) == Point { x: 220.0, y: 480.0 }

  stretched = back_to_front(grow(roofed, Growth { ..sides_only, generations: 1, bud_height: 150 }))
  expect extent(stretched, roofed) == Point { x: 220.0, y: 570.0 }
}

test "stretched buds are drawn in the same order, and as wide" (
  seeds: List<Corner>,
  growth: Growth,
) {
  tall = back_to_front(grow(tower_through(seeds), growth))
  plain = back_to_front(grow(tower_through(seeds), Growth { ..growth, bud_height: 100 }))
  expect tall.map(it => (it.generation, it.x, it.scale))
    == plain.map(it => (it.generation, it.x, it.scale))
}

// The proofs stop at whole numbers, so this looks at where the bases and ledges are drawn.
test "each bud's base is drawn at the height of its parent's ledge" (
  seeds: List<Corner>,
  growth: Growth,
) {
  cluster = grow(tower_through(seeds), growth)
  for generation in 1..cluster.generations.size {
    for bud in cluster.generations[generation] {
      origin = bud.origin else panic("a bud has a parent")
      parent = layer_for(cluster.generations[generation - 1][origin.parent], generation - 1)
      ledge = cluster.seats[origin.seat].ledge
      (outer, inner) = (parent.place(point_at(ledge.outer)), parent.place(point_at(ledge.inner)))
      expect outer.y - hair <= layer_for(bud, generation).y <= inner.y + hair
    }
  }
}

test "every spire is drawn once, and the halves hold as many" (
  seeds: List<Corner>,
  growth: Growth,
) {
  cluster = grow(tower_through(seeds), growth)
  layers = back_to_front(cluster)
  for generation, spires in cluster.generations {
    drawn = layers.filter(layer => layer.generation == generation)
    expect drawn.size == spires.size
    expect drawn.count(layer => layer.x < 0.0) == drawn.count(layer => layer.x > 0.0)
  }
}

// The plain way to paint a spire and all that grows on it: first the buds that lean on its left or
// right, then the spire, and then its other buds. Each group goes from the top down. On one ledge,
// the one nearer the main axis is first, and the front one is last.
fn painted(cluster: Cluster, generation: Int, position: Int) -> List<Layer> {
  spire = cluster.generations[generation][position]
  (x, y, scale) = (F64(spire.x) / 1e6, F64(spire.y) / 1e8, F64(spire.scale) / 1e4)
  own: List<Layer> = [Layer { x, y, scale, stretch: spire.stretch, generation }]
  buds = cluster.generations.get(generation + 1) else return own

  children = List.filled_by(buds.size, i => i).filter(i => buds[i].origin?.parent == position)
  in_order = children.sorted_by(i => (-buds[i].y, buds[i].x == spire.x, buds[i].x.abs(), buds[i].x))
  var behind = List<Layer>(), in_front = List<Layer>()
  for i in in_order {
    seat = cluster.seats[buds[i].origin?.seat else panic("a bud has a seat")]
    family = painted(cluster, generation + 1, i)
    if seat.leans and buds[i].x != spire.x {
      behind.append(family)
    } else {
      in_front.append(family)
    }
  }

  behind + own + in_front
}

// The model of hidden lines takes this order, and these places, on trust.
test "the spires are drawn where they stand, in the plain order" (
  seeds: List<Corner>,
  growth: Growth,
) {
  set_time_limit(120s)
  cluster = grow(tower_through(seeds), growth)
  expect back_to_front(cluster) == painted(cluster, 0, 0)
}
