// Strokes, from the pointer's trail to the outline that's left.
import ./cluster { grow }
import ./code { decode }
import ./ledges { find_ledges }
import ./model { plain_ledges }
import ./presets { Preset }
import ./samples { Places, corners_at, profile_of, usual_grade }

fn linked(code: Str) -> Design { decode(code) else panic("that isn't a tower") }

fn drawn_on(design: Design, trail: [(Int, Int)]) -> Design {
  Change.stroke(trail.map(((x, y)) => Spot { x, y })).applied_to(design)
}

// The outline, without the corners that lie along a straight edge.
fn shape_of(design: Design) -> Places {
  var shape: Places = []
  for corner in design.profile.corners {
    (x, y) = (Int(corner.x), Int(corner.y))
    if shape is [.., (x0, y0), (x1, y1)] {
      is_in_line = (x1 - x0) * (y - y1) == (y1 - y0) * (x - x1)
      if is_in_line and (x1 - x0) * (x - x1) >= 0 { _ = shape.pop() }
    }

    shape.push((x, y))
  }

  shape
}

fn spires_of(design: Design) -> Int { grow(design.profile, design.settings.growth()).spire_count() }

const one_step = "2.75.3.10.40.30.1.1.200.0.200.300.180.300.180.600.0.900"

test "tracing a wall changes nothing, though the hand is a little off the ledge's corner" {
  trail = each(
    [(180, 300), (180, 500)],
    [(180, 500), (180, 300)],
    [(180, 312), (180, 500)],
    [(183, 294), (180, 500)],
    [(200, 100), (200, 295)],
  )
  traced = drawn_on(linked(one_step), trail)
  expect shape_of(traced) == shape_of(linked(one_step)) and spires_of(traced) == 11
}

test "a stroke that's far from a ledge's corner is joined to the outline 12 units off" {
  expect drawn_on(linked(one_step), [(150, 300), (150, 500)]).profile.corners
    == corners_at([(200, 0), (200, 288), (150, 300), (150, 500), (180, 512), (180, 600), (0, 900)])
}

// How far a hand is from where it means to be, which is always under 12 units.
type Miss = Int where -8 <= it <= 8
data Slip { x: Miss, y: Miss }

fn Slip.from(self, corner: Corner) -> (Int, Int) { (corner.x + @x, corner.y + @y) }

// Three ledges, 200 apart in height, each of any width and either level or sloping.
fn storeyed(seeds: [Corner]) -> Design {
  var places: Places = [(200, 0)]
  for i, seed in seeds {
    (outer, width, level) = (100 + seed.x * 97 % 201, 1 + seed.y * 33 % 100, 200 * (i + 1))
    places += [(outer, level), (outer - width, level + seed.x % 3 * width / 10)]
  }

  Design { profile: profile_of(places + [(0, 1000)]), settings: Settings {} }
}

test "redrawing any wall from one ledge to the next leaves every ledge as it was" (
  seeds: (Corner, Corner, Corner),
  start: (Slip, Slip),
  end: (Slip, Slip),
  bulge: Miss,
) {
  design = storeyed([seeds.0, seeds.1, seeds.2])
  ledges = plain_ledges(design.profile, usual_grade)
  expect ledges.size == 3
  for i in 1..3 {
    (inner, outer) = (ledges[i - 1][1], ledges[i][0])
    middle = ((inner.x + outer.x) / 2 + 2 * bulge, (inner.y + outer.y) / 2)

    // The hand may waver at either end.
    trail = [start.0.from(inner), start.1.from(inner), middle, end.0.from(outer), end.1.from(outer)]
    for way in [trail.list(), trail.reversed()] {
      expect plain_ledges(drawn_on(design, way).profile, usual_grade) == ledges
    }
  }
}

fn shape_after(code: Str, trail: [(Int, Int)]) -> Places { shape_of(drawn_on(linked(code), trail)) }

test "an end is taken to the corner from just those places that are within 12 units" {
  before = shape_of(linked(one_step))
  for x in -13..=13 {
    for y in -13..=13 {
      for (wall, far_end) in [(180, 500), (200, 100)] {
        design = drawn_on(linked(one_step), [(wall + x, 300 + y), (wall, far_end)])
        if x * x + y * y <= 144 {
          expect shape_of(design) == before
        } else {
          expect design.profile.corners.has(Corner(wall + x, 300 + y))
        }
      }
    }
  }
}

test "the nearer of two corners wins" {
  steps = "1.3.10.40.30.1.1.200.0.200.300.180.300.180.310.174.310.174.600.0.900"
  expect shape_after(steps, [(179, 303), (100, 500)])[..4]
    == [(200, 0), (200, 300), (180, 300), (100, 500)]
  expect shape_after(steps, [(176, 307), (100, 500)])[2..6]
    == [(180, 300), (180, 310), (174, 310), (100, 500)]
}

test "tracing a wall keeps a shelf that ends where the slope under it does" {
  shelf = "1.3.10.40.30.1.1.200.0.200.280.100.300.150.300.100.300.100.600.0.900"
  expect shape_after(shelf, [(100, 300), (100, 500)]) == shape_of(linked(shelf))
}

test "a slope is joined only if it's gentle enough to be a ledge" {
  corners = "1.1.200.0.200.300.160.330.160.600.0.900"
  expect shape_after("1.3.10.40.37.{corners}", [(163, 333), (160, 500)])[2] == (160, 330)
  expect shape_after("1.3.10.40.36.{corners}", [(163, 333), (160, 500)])[2] == (172, 321)
}

test "an end that makes a new foot or tip isn't moved" {
  low_step = "1.3.10.40.30.1.1.200.0.200.8.150.8.150.600.0.900"
  expect shape_after(low_step, [(145, 10), (150, 300)])[0] == (145, 0)

  knob = "1.3.10.40.30.1.1.200.0.16.600.4.600.0.900"
  expect shape_after(knob, [(200, 0), (10, 595)]) == [(200, 0), (10, 595), (0, 595)]
}

test "a wall that's traced up to a flat roof keeps the roof" {
  block = "1.3.10.40.30.1.1.150.0.150.445.0.445"
  expect shape_after(block, [(150, 100), (153, each(438, 452))]) == [(150, 0), (150, 445), (0, 445)]
}

test "a level stroke from a ledge's corner goes on at the ledge's height" {
  expect shape_after(one_step, [(183, 294), (120, 296)])[..3] == [(200, 0), (200, 300), (120, 300)]
  expect shape_after(one_step, [(260, 304), (203, 304)])[2..4] == [(260, 300), (180, 300)]

  level = each(294, 306)
  expect shape_after(one_step, [(183, level), (0, level)]) == [(200, 0), (200, 300), (0, 300)]
}

test "a stroke across a narrow ledge is joined by just one end" {
  narrow = "1.3.10.40.30.1.1.200.0.200.300.192.300.192.600.0.900"
  for trail in [[(191, 294), (201, 307)], [(191, 293), (201, 306)]] {
    expect drawn_on(linked(narrow), trail).profile.corners.has(Corner(200, 300))
  }
}

test "the stretch that's pointed out is where the stroke will be" {
  trail = [Spot { x: 183, y: 294 }, Spot { x: 150, y: 500 }]
  expect Change.stroke(trail.list()).stretch(linked(one_step))
    == corners_at([(180, 300), (150, 500)])
}

fn on_bare(trail: [(Int, Int)]) -> Design { drawn_on(Preset.bare.design(), trail) }

const bare_wall: Places = [(190, 0), (186, 155), (174, 302), (155, 439)]

test "a roof that sags makes a flat top, with nothing above it" {
  roofed = on_bare(
    each(
      [(145, 500), (0, 493)],
      [(145, 500), (0, 492)],
      [(145, 500), (0, 470)],
      [(145, 500), (0, 450)],
      [(0, 492), (145, 500)],
      [(-145, 500), (0, 492)],
    )
  )
  expect roofed.profile.corners == corners_at(bare_wall + [(145, 488), (145, 500), (0, 500)])
  expect spires_of(roofed) == 40
}

// How a trail comes from the pointer. It may have only its corners, or a point every few units.
data Manner { is_backward: Bool, is_on_left: Bool, is_slow: Bool }

fn Manner.draw(self, corners: [(Int, Int)]) -> Places {
  var trail: Places = [corners[0]]
  for i in 1..corners.size {
    (x0, y0) = corners[i - 1]
    (x1, y1) = corners[i]
    steps = if @is_slow { 1 + max((x1 - x0).abs(), (y1 - y0).abs()) / 4 } else { 1 }
    for step in 1..=steps {
      trail.push((x0 + (x1 - x0) * step / steps, y0 + (y1 - y0) * step / steps))
    }
  }

  if @is_backward { trail.reverse() }
  trail.map(((x, y)) => (if @is_on_left { -x } else { x }, y))
}

type Sag = Int where 1 <= it <= 50

test "any roof that sags by up to 50 is level with its outer end, and is the top" (
  seed: Corner,
  sag: Sag,
  waver: Miss,
  manner: Manner,
) {
  (x, y) = (20 + seed.x * 97 % 341, 150 + seed.y * 7 % 700)
  roofed = on_bare(manner.draw([(x, y), (x / 2, y + min(waver, 7)), (0, y - sag)]))
  expect roofed.profile.corners.filter(corner => corner.y >= y) == corners_at([(x, y), (0, y)])
}

test "a stroke that rises by more than 50 from the axis is no roof" (manner: Manner) {
  expect shape_of(on_bare(manner.draw([(145, 500), (0, 449)]))).last() == (0, 900)
}

test "a short wall from a ledge by the axis to the next is no roof" (manner: Manner) {
  necked = "1.3.10.40.30.1.1.200.0.100.500.5.500.60.540.20.540.0.700"
  expect shape_after(necked, manner.draw([(5, 500), (60, 540)])) == shape_of(linked(necked))
}

test "a sagging roof may be drawn over a flat one, or from a ledge's inner end" {
  block = "1.3.10.40.30.1.1.150.0.150.445.0.445"
  expect shape_after(block, [(150, 445), (0, 440)]) == [(150, 0), (150, 445), (0, 445)]
  expect shape_after(one_step, [(183, 306), (0, 270)]) == [(200, 0), (200, 300), (0, 300)]
}

test "a triangle that's closed along the ground is only a triangle" {
  triangle = on_bare(
    each([(-200, 0), (0, 900), (200, 0), (-200, 0)], [(200, 0), (-200, 0), (0, 900), (200, 0)])
  )
  expect triangle.profile.corners == corners_at([(200, 0), (0, 900)]) and spires_of(triangle) == 1
}

test "a half that's closed down the axis and along the ground is the whole tower" {
  half: Places = [(200, 0), (200, 250), (110, 250), (0, 600)]
  trail = half + [(0, 0), (200, 0)]
  tower = on_bare(each(trail, trail.reversed()))
  expect tower.profile.corners == corners_at(half) and spires_of(tower) == 28
}

// The right half of a tower, from its foot to its tip.
fn half_through(seeds: [Corner], height: Int) -> Places {
  wall = seeds.first_items(6).map(seed => (30 + seed.x * 97 % 330, 40 + seed.y * 7 % (height - 60)))
  [(200, 0)].list() + wall.sorted_by(place => place.1) + [(0, height)]
}

// A left half to go with a right one, from the tip down, at this percent of its width.
fn left_of(half: [(Int, Int)], percent: Int) -> Places {
  half.reversed().map(((x, y)) => (-x * percent / 100, y))
}

type Percent = Int where 70 <= it <= 130

test "a line that only closes the shape makes no difference, first or last" (
  seeds: List<Corner>,
  tip: Corner,
  left: Percent?,
  slips: (Slip, Slip, Slip),
  manner: Manner,
) {
  height = 200 + tip.y * 7 % 800
  var shape = half_through(seeds, height)
  if left is some(percent) { shape += left_of(shape, percent)[1..] }

  // This goes from the shape's end back to its start, with an unsteady hand.
  var closing: Places = [shape[shape.size - 1]]
  if left is none { closing.push((slips.0.x, height / 2)) }
  closing += [slips.1.from(Corner(0, 4)), slips.2.from(Corner(100, 4)), shape[0]]

  open = on_bare(manner.draw(shape)).profile
  for split in 0..closing.size {
    closed = closing[split..closing.size - 1].list() + shape + closing[1..=split]
    expect on_bare(manner.draw(closed)).profile == open
  }
}

test "a house that's begun at its eaves, with its floor drawn midway, is a house" (manner: Manner) {
  house: Places = [(-200, 300), (0, 900), (200, 300), (200, 0), (-200, 0), (-200, 300)]
  expect shape_of(on_bare(manner.draw(house))) == [(200, 0), (200, 300), (0, 900)]
}

test "a closing line may run on up the wall that it began" (manner: Manner) {
  closed: Places = [(200, 0), (200, 250), (0, 600), (0, 0), (200, 0), (200, 40)]
  expect shape_of(on_bare(manner.draw(closed))) == [(200, 0), (200, 250), (0, 600)]
}

test "a roof that's closed down the axis is the same roof" (sag: Sag, manner: Manner) {
  roof: Places = [(145, 500), (0, 500 - sag)]
  expect on_bare(manner.draw(roof + [(4, 300), (0, 0)])) == on_bare(roof)
}

// What's above Bare's wall once this is drawn on it, and how many spires there are then.
fn top_after(trail: [(Int, Int)]) -> (Places, Int) {
  design = on_bare(trail)
  expect shape_of(design)[..4] == bare_wall
  (shape_of(design)[4..].list(), spires_of(design))
}

test "a sagging roof is level if it rises by 7 on the way, and keeps a rise of 8" {
  (waver, roof) = each((507, [(0, 500)].list()), (508, [(70, 508), (0, 508)].list()))
  trail: Places = [(145, 500), (70, waver), (0, 470)]
  expect top_after(each(trail, trail.reversed())) == ([(145, 488), (145, 500)].list() + roof, 40)
}

test "a low dome that's drawn across both halves has one of them made the top" {
  expect top_after([(-150, 540), (-80, 585), (0, 600), (100, 585), (170, 570)])
    == ([(130, 558), (170, 570), (0, 600)], 40)
  expect top_after([(-60, 530), (0, 600), (120, 570)]) == ([(130, 558), (120, 570), (0, 600)], 40)
}

test "a dome whose top is off the axis has one of its halves made the top" {
  expect top_after([(-150, 500), (20, 600), (170, 570)]).0 == [(130, 558), (170, 570), (0, 600)]
  expect top_after([(-100, 540), (-40, 615), (0, 600), (170, 570)]).0
    == [(130, 558), (170, 570), (0, 600)]
}

// Half of a low top, from its outer end in to the axis. It may sag, or be highest off the axis.
fn low_half(seed: Corner, bulge: Miss, tip: Int) -> Places {
  (width, rise) = (60 + seed.x * 97 % 301, seed.y * 7 % 151 - 50)
  [(width, tip - rise), (width / 2, tip + 3 * bulge), (0, tip)]
}

test "any low top that's drawn across both halves is just what one half alone would be" (
  seeds: (Corner, Corner),
  bulges: (Miss, Miss),
  manner: Manner,
) {
  right = low_half(seeds.0, bulges.0, 600)
  left = left_of(low_half(seeds.1, bulges.1, 600), 100)
  whole = on_bare(manner.draw(right + left[1..]))
  expect whole == on_bare(manner.draw(right)) or whole == on_bare(manner.draw(left))
  expect whole.profile.height() <= 650
}

test "a stroke that only overshoots the axis has its tip where it ends" (manner: Manner) {
  expect on_bare(manner.draw([(150, 500), (-20, 560)])).profile.height() == 560
}

test "a stroke that ends 50 past the axis only overshoots, and one that ends 51 past is a half" {
  (end, tip) = each((-50, 540), (-51, 529))
  trail: Places = [(150, 500), (end, 540)]
  expect top_after(each(trail, trail.reversed())) == ([(145, 488), (150, 500), (0, tip)], 40)
}

test "a mast between the two halves is kept, though it's a little off the axis" (manner: Manner) {
  trail: Places = [(200, 0), (0, 800), (-3, 900), (-4, 800), (-200, 0)]
  expect on_bare(manner.draw(trail)).profile.height() == 900
}

fn expect_ledges_to_outlast_tracing(design: Design, manner: Manner) {
  ledges = find_ledges(design.profile, usual_grade)
  for i in 1..ledges.size {
    wall = design.profile.corners[ledges[i - 1].last..=ledges[i].first]
    traced = drawn_on(design, manner.draw(wall.map(corner => (Int(corner.x), Int(corner.y)))))
    after = plain_ledges(traced.profile, usual_grade)
    expect plain_ledges(design.profile, usual_grade).all(ledge => after.has(ledge))
  }
}

test "tracing any wall of the towers to start from keeps their ledges" (manner: Manner) {
  for preset in Preset.all { expect_ledges_to_outlast_tracing(preset.design(), manner) }
}

test "tracing an overhang that's all but level keeps its ledges" (manner: Manner) {
  slit = "1.3.10.40.30.1.1.200.0.200.200.50.200.150.206.100.206.0.900"
  expect_ledges_to_outlast_tracing(linked(slit), manner)
}
