import ../rules/cluster { Growth, grow }
import ../rules/profile { Corner }
import ../rules/samples { profile_of, sides_only, tower_through, two_steps }

test "lower buds are in front of higher ones, and a front bud is in front of its neighbors" {
  cluster = grow(two_steps(), Growth { ..sides_only, generations: 1, has_front_buds: true })
  expect back_to_front(cluster).map(layer => "{layer.x},{layer.y}")
    == ["0,0", "-60,500", "60,500", "0,500", "-140,200", "140,200", "0,200"]
}

test "a bud's own buds follow it, with the outer one in front" {
  layers = back_to_front(grow(two_steps(), sides_only))
  expect layers[..7].map(layer => "{layer.generation}:{layer.x}")
    == ["0:0", "1:-60", "2:-46", "2:-74", "1:60", "2:46", "2:74"]
}

test "the extent takes in buds that rise above the main tower" {
  roofed = profile_of([(100, 0), (200, 300), (0, 300)])
  layers = back_to_front(grow(roofed, Growth { ..sides_only, generations: 1 }))
  expect extent(layers, roofed) == Point { x: 220.0, y: 480.0 }
}

test "every spire is drawn once, and the halves hold as many" (
  seeds: List<Corner>,
  growth: Growth,
) {
  cluster = grow(tower_through(seeds), growth)
  layers = back_to_front(cluster)
  for generation, spires in cluster.generations {
    drawn = layers.filter(layer => layer.generation == generation)
    expect drawn.size == spires.size
    expect drawn.count(layer => layer.x < 0.0) == drawn.count(layer => layer.x > 0.0)
  }
}

// The plain way to paint a spire and all that grows on it: first the spire, and then its buds from
// the top down. On one ledge, the one nearer the main axis is first, and the front one is last.
fn painted(cluster: Cluster, generation: Int, position: Int) -> List<Layer> {
  spire = cluster.generations[generation][position]
  (x, y, scale) = (F64(spire.x) / 1e6, F64(spire.y) / 1e6, F64(spire.scale) / 1e4)
  own: List<Layer> = [Layer { x, y, scale, generation }]
  buds = cluster.generations.get(generation + 1) else return own

  children = List.filled_by(buds.size, i => i).filter(i => buds[i].origin?.parent == position)
  in_order = children.sorted_by(i => (-buds[i].y, buds[i].x == spire.x, buds[i].x.abs(), buds[i].x))
  own + in_order.flat_map(i => painted(cluster, generation + 1, i))
}

// The model of hidden lines takes this order, and these places, on trust.
test "the spires are drawn where they stand, in the plain order" (
  seeds: List<Corner>,
  growth: Growth,
) {
  set_time_limit(120s)
  cluster = grow(tower_through(seeds), growth)
  expect back_to_front(cluster) == painted(cluster, 0, 0)
}
