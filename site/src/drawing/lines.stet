// Points and lines to draw, in the profile's units, with `y` going up.
import ../rules/profile { Corner }

pub data Point { x: F64, y: F64 }

// Points that are joined in order, without lifting the pen.
pub type Line = List<Point>

pub fn point_at(corner: Corner) -> Point { Point { x: F64(corner.x), y: F64(corner.y) } }

pub fn Point.mirrored(self) -> Point { Point { x: 0.0 - @x, y: @y } }

// The point that's this share of the way to another.
pub fn Point.toward(self, other: Point, share: F64) -> Point {
  Point { x: @x + (other.x - @x) * share, y: @y + (other.y - @y) * share }
}

pub fn length(line: [Point]) -> F64 {
  var total = 0.0
  for i in 1..line.size {
    total += (line[i].x - line[i - 1].x).hypot(line[i].y - line[i - 1].y)
  }

  total
}

// The `d` attribute of an SVG path.
pub fn path_data(lines: [Line]) -> Text {
  var text = ""
  for line in lines {
    for i, point in line {
      text.add("{if i == 0 { "M" } else { "L" }}{point.x.round_to(2)} {point.y.round_to(2)}")
    }
  }

  text
}
