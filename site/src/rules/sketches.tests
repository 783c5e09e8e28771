// What the tests of strokes share: towers to draw on, hands to draw with, and ways to read back the
// outline that's left.
import ./change { Change }
import ./cluster { grow }
import ./design { Design, Settings }
import ./presets { Preset }
import ./profile { Corner }
import ./samples { Places, profile_of, usual_grade }
import ./stroke { read_trail, tidy }
import ./stroke/direction { turned_upward }
import ./stroke/trail { Spot }

pub fn design_of(corners: [(Int, Int)], settings: Settings = Settings {}) -> Design {
  Design { profile: profile_of(corners), settings }
}

// Its one ledge is 20 wide, and buds only by leaning.
pub const one_step =
  design_of([(200, 0), (200, 300), (180, 300), (180, 600), (0, 900)], Settings { lean: 75 })

pub const block = design_of([(150, 0), (150, 445), (0, 445)])

pub const bare_wall: Places = [(190, 0), (186, 155), (174, 302), (155, 439)]

// How far a hand is from where it means to be, which is always under 12 units.
pub type Miss = Int where -8 <= it <= 8

pub data Slip { x: Miss, y: Miss }

pub fn Slip.from(self, corner: Corner) -> (Int, Int) { (corner.x + @x, corner.y + @y) }

// How far a roof may end below its outer end.
pub type Sag = Int where 1 <= it <= 50

// How a trail comes from the pointer. It may have only its corners, or a point every few units.
pub data Manner { is_backward: Bool, is_on_left: Bool, is_slow: Bool }

pub fn Manner.draw(self, corners: [(Int, Int)]) -> Places {
  var trail: Places = [corners[0]]
  for i in 1..corners.size {
    (x0, y0) = corners[i - 1]
    (x1, y1) = corners[i]
    steps = if @is_slow { 1 + max((x1 - x0).abs(), (y1 - y0).abs()) / 4 } else { 1 }
    for step in 1..=steps {
      trail.push((x0 + (x1 - x0) * step / steps, y0 + (y1 - y0) * step / steps))
    }
  }

  if @is_backward { trail.reverse() }
  trail.map(((x, y)) => (if @is_on_left { -x } else { x }, y))
}

// A left half to go with a right one, from the tip down, at this percent of its width.
pub fn left_of(half: [(Int, Int)], percent: Int) -> Places {
  half.reversed().map(((x, y)) => (-x * percent / 100, y))
}

// The stroke that one half of a trail makes, whichever way it was drawn.
pub fn tidied(half: [Corner]) -> List<Corner> { tidy(turned_upward(half)) }

// Bare has no ledges to sway how a trail is read.
pub fn read_on_bare(trail: [Spot]) -> List<Corner>? {
  read_trail(trail, Preset.bare.profile(), usual_grade)
}

pub fn drawn_on(design: Design, trail: [(Int, Int)]) -> Design {
  Change.stroke(trail.map(((x, y)) => Spot { x, y })).applied_to(design)
}

pub fn on_bare(trail: [(Int, Int)]) -> Design { drawn_on(Preset.bare.design(), trail) }

// The outline, without the corners that lie along a straight edge.
pub fn shape_of(design: Design) -> Places {
  var shape: Places = []
  for corner in design.profile.corners {
    (x, y) = (Int(corner.x), Int(corner.y))
    if shape is [.., (x0, y0), (x1, y1)] {
      is_in_line = (x1 - x0) * (y - y1) == (y1 - y0) * (x - x1)
      if is_in_line and (x1 - x0) * (x - x1) >= 0 { _ = shape.pop() }
    }

    shape.push((x, y))
  }

  shape
}

pub fn shape_after(design: Design, trail: [(Int, Int)]) -> Places {
  shape_of(drawn_on(design, trail))
}

pub fn spires_of(design: Design) -> Int {
  grow(design.profile, design.settings.growth()).spire_count()
}

// What's above Bare's wall once this is drawn on it, and how many spires there are then.
pub fn top_after(trail: [(Int, Int)]) -> (Places, Int) {
  design = on_bare(trail)
  expect shape_of(design)[..4] == bare_wall
  (shape_of(design)[4..].list(), spires_of(design))
}
