import ../rules/cluster { Growth, grow }
import ../rules/presets { Preset }
import ../rules/profile { Corner }
import ../rules/samples { profile_of, sides_only, tower_through }
import ./layers { back_to_front }
import ./lines { path_data }

const main_layer = Layer { x: 0.0, y: 0.0, scale: 1.0, generation: 0 }

// What's left of a block that's 200 square, behind one of half its size.
fn block_behind(x: F64, y: F64) -> Text {
  block = profile_of([(100, 0), (100, 200), (0, 200)])
  path_data(visible_lines([main_layer, Layer { x, y, scale: 0.5, generation: 1 }], block, false)[0])
}

test "an outline that nothing hides is one line" {
  expect block_behind(0.0, 50.0) == "M100 0L100 200L0 200L-100 200L-100 0L100 0"
}

test "a line stops at a spire in front, and goes on beyond it" {
  expect block_behind(100.0, 50.0) == "M100 0L100 50M100 150L100 200L0 200L-100 200L-100 0L100 0"
}

test "a ledge isn't drawn a second time under a bud's base" {
  expect block_behind(20.0, 200.0) == "M100 0L100 200L70 200M-30 200L-100 200L-100 0L100 0"
}

test "a shelf with no thickness covers a line that lies along it" {
  shelved = profile_of([(10, 0), (10, 50), (100, 50), (10, 50), (0, 200)])
  ink = visible_lines([main_layer, Layer { ..main_layer, x: 160.0, generation: 1 }], shelved, false)
  expect path_data(ink[0]).starts_with("M10 0L10 50L60 50M10 50L0 200")
}

test "ink is on just the points that can be seen" (seeds: List<Corner>, has_front_buds: Bool) {
  set_time_limit(120s)
  check_ink(tower_through(seeds.first_items(6)), Growth { ..sides_only, grade: 60, has_front_buds })
}

test "the same holds for the towers to start from" {
  set_time_limit(120s)
  for preset in Preset.all {
    design = preset.design()
    check_ink(design.profile, Growth { ..design.settings.growth(), generations: 1 })
  }
}

// The slow model tries points along each edge, and casts a ray from each through every outline
// that's in front. It shares no geometry with the bands and spans.
fn check_ink(profile: Profile, growth: Growth) {
  layers = back_to_front(grow(profile, growth))
  ink = visible_lines(layers, profile, true)
  outlines = layers.map(layer => tower.outline(profile).map(point => layer.place(point)))
  lines = layers.map(layer => all_lines(layer, profile))

  // A point on a rim could go either way, and a hidden one may lie under a nearer spire's line.
  for i in 0..layers.size by 3 {
    generation = layers[i].generation
    for point in lines[i].flat_map(line => samples_along(line)) {
      if outlines[i + 1..].any(outline => passes_near(outline, point, 0.3)) { continue }
      is_inked = ink[generation].any(line => passes_near(line, point, 0.001))
      if not outlines[i + 1..].any(outline => encloses(outline, point)) {
        expect is_inked
      } else if not lines[i + 1..].any(own => own.any(line => passes_near(line, point, 0.001))) {
        expect not is_inked
      }
    }
  }
}

fn all_lines(layer: Layer, profile: Profile) -> List<Line> {
  var lines: List<Line> = [tower.outline(profile)]
  if layer.scale >= 0.06 { lines.append(tower.carving(profile)) }
  lines.map(line => line.map(point => layer.place(point)))
}

fn samples_along(line: [Point]) -> List<Point> {
  var samples = List<Point>()
  if length(line) < 0.3 { return samples }
  for i in 1..line.size {
    for share in [0.13, 0.71] { samples.push(line[i - 1].toward(line[i], share)) }
  }

  samples
}

fn encloses(outline: [Point], point: Point) -> Bool {
  var crossings = 0
  for i in 1..outline.size {
    (a, b) = (outline[i - 1], outline[i])
    if (a.y > point.y) == (b.y > point.y) { continue }
    if a.x + (b.x - a.x) * (point.y - a.y) / (b.y - a.y) > point.x { crossings += 1 }
  }

  crossings % 2 == 1
}

fn passes_near(line: [Point], point: Point, within: F64) -> Bool {
  for i in 1..line.size {
    (a, b) = (line[i - 1], line[i])
    if point.y < min(a.y, b.y) - within or point.y > max(a.y, b.y) + within or a == b { continue }
    (dx, dy) = (b.x - a.x, b.y - a.y)
    share = (((point.x - a.x) * dx + (point.y - a.y) * dy) / (dx * dx + dy * dy)).clamp(0.0, 1.0)
    if (a.x + share * dx - point.x).hypot(a.y + share * dy - point.y) < within { return true }
  }

  false
}
