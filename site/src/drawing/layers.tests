import ../rules/cluster { Growth, grow }
import ../rules/profile { Corner }
import ../rules/samples { profile_of, sides_only, tower_through, two_steps }

test "lower buds are in front of higher ones, and a front bud is in front of its neighbors" {
  cluster = grow(two_steps(), Growth { ..sides_only, generations: 1, has_front_buds: true })
  expect back_to_front(cluster).map(layer => "{layer.x},{layer.y}")
    == ["0,0", "-60,500", "60,500", "0,500", "-140,200", "140,200", "0,200"]
}

test "a bud's own buds follow it, with the outer one in front" {
  layers = back_to_front(grow(two_steps(), sides_only))
  expect layers[..7].map(layer => "{layer.generation}:{layer.x}")
    == ["0:0", "1:-60", "2:-46", "2:-74", "1:60", "2:46", "2:74"]
}

test "the extent takes in buds that rise above the main tower" {
  roofed = profile_of([(100, 0), (200, 300), (0, 300)])
  layers = back_to_front(grow(roofed, Growth { ..sides_only, generations: 1 }))
  expect extent(layers, roofed) == Point { x: 220.0, y: 480.0 }
}

test "every spire is drawn once, and the halves hold as many" (
  seeds: List<Corner>,
  growth: Growth,
) {
  cluster = grow(tower_through(seeds), growth)
  layers = back_to_front(cluster)
  for generation, spires in cluster.generations {
    drawn = layers.filter(layer => layer.generation == generation)
    expect drawn.size == spires.size
    expect drawn.count(layer => layer.x < 0.0) == drawn.count(layer => layer.x > 0.0)
  }
}
