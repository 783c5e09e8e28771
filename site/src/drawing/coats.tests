import ../rules/cluster { Growth, grow }
import ../rules/presets { Preset }
import ../rules/profile { Corner }
import ../rules/samples { profile_of, sides_only, tower_through }
import ./layers { back_to_front }
import ./lines { Point }
import ./segments { Segment, covers, segments_of }
import ./tower

fn seen_at(point: Point, coats: [Coat], outline: [Segment]) -> Layer? {
  other_half = if point.x < 0.0 { Half.right } else { Half.left }
  coats.last_where(
    coat => coat.half != other_half and covers(outline, coat.layer.unplace(point))
  )?.layer
}

// The points are closest together by the axis, where the halves get in each other's way.
fn check_coats(profile: Profile, growth: Growth) {
  layers = back_to_front(grow(profile, growth))
  coats = coats_of(layers, profile)
  outline = segments_of(tower.outline(profile))
  for x in [0.371, 4.137, 19.713, 61.317, 147.731] {
    for y in 0..14 * growth.bud_height by 37 {
      point = Point { x, y: F64(y) + 0.123 }
      nearest = layers.last_where(layer => covers(outline, layer.unplace(point)))
      expect seen_at(point, coats, outline) == nearest
      expect seen_at(point.mirrored(), coats, outline)
        == nearest.map(it => Layer { ..it, x: -it.x })
    }
  }
}

test "the nearest spire shows on the right, and its twin on the left" (
  seeds: List<Corner>,
  growth: Growth,
) {
  set_time_limit(120s)
  check_coats(tower_through(seeds), growth)
}

test "the nearest spire shows where a right bud's bud stands left of the axis, and reaches back" {
  eaved = profile_of([(50, 0), (340, 200), (120, 200), (120, 600), (0, 600)])
  expect coats_of(back_to_front(grow(eaved, sides_only)), eaved).any(coat => coat.half == :left)
  check_coats(eaved, Growth { ..sides_only, bud_height: each(100, 200) })
}

test "the towers to start from have each spire painted once, and none cut" {
  design = Preset.all[each(0..Preset.all.size)].design()
  layers = back_to_front(grow(design.profile, design.settings.growth()))
  coats = coats_of(layers, design.profile)
  expect coats.size == layers.size and layers.all(layer => coats.has(Coat { layer }))
}
