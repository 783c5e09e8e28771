// Lays the visible lines out on paper, and writes them as an SVG file for a pen plotter.
import markup
import ./lines { Line, Point, length, path_data }

const margin = 15.0

// Sizes are in millimeters, here and throughout this file.
pub table Paper | label: Str  | short_side: F64 | long_side: F64 {
  a4            | "A4"        | 210.0           | 297.0
  a3            | "A3"        | 297.0           | 420.0
  letter        | "US Letter" | 215.9           | 279.4
}

// The lines of each generation, measured from the paper's top left corner.
pub data Sheet { width: F64, height: F64, generations: List<List<Line>> }

pub table pen_color(generation: Int, is_colored: Bool) -> Literal {
  _ | false => "#1f1a17"
  0 | _     => "#1f1a17"
  1 | _     => "#b4381f"
  2 | _     => "#1f4e9c"
  3 | _     => "#b97800"
  _ | _     => "#2c7a3f"
}

// Centers the drawing, as large as the margins allow. `extent` is how far it goes out from its
// axis and up from the ground. The paper is turned on its side for one that's wider than it's tall.
pub fn lay_out(generations: [List<Line>], extent: Point, paper: Paper) -> Sheet {
  (width, height) = if 2.0 * extent.x > extent.y {
    (paper.long_side, paper.short_side)
  } else {
    (paper.short_side, paper.long_side)
  }

  scale = min((width / 2.0 - margin) / extent.x, (height - 2.0 * margin) / extent.y)
  foot = Point { x: width / 2.0, y: (height + extent.y * scale) / 2.0 }
  placed = generations.map(lines => lines.map(line => on_paper(line, foot, scale)))
  Sheet { width, height, generations: placed }
}

// Rounding the distance from the axis, and not the place on the paper, keeps the halves alike.
fn on_paper(line: [Point], foot: Point, scale: F64) -> Line {
  line.map(point => Point {
    x: foot.x + (point.x * scale).round_to(2),
    y: foot.y - point.y * scale,
  })
}

pub fn Sheet.stroke_count(self) -> Int { @generations.sum(lines => Int(lines.size)) }

pub fn Sheet.ink_length(self) -> F64 { @generations.sum(lines => lines.sum(line => length(line))) }

// Nothing is filled, clipped or transformed, since a plotter would ignore that. Each generation is
// an Inkscape layer whose name begins with a number, which is how plotting programs pick a pen.
pub fn Sheet.to_svg(self, is_colored: Bool) -> Text {
  var layers = List<Html>()
  for generation, lines in @generations {
    name = if generation == 0 { "1 Tower" } else { "{generation + 1} Generation {generation}" }
    color = pen_color(generation, is_colored)
    layers.push("""
      <g inkscape:groupmode="layer" inkscape:label="{markup.attribute_text(name)}" stroke="{color}">
      {lines.map(path_element)}</g>

      """)
  }

  svg: Html = """
    <svg xmlns="http://www.w3.org/2000/svg" xmlns:inkscape="http://www.inkscape.org/namespaces/inkscape"
      width="{@width}mm" height="{@height}mm" viewBox="0 0 {@width} {@height}"
      fill="none" stroke-width="0.2" stroke-linecap="round" stroke-linejoin="round">
    {layers}</svg>

    """
  svg.text()
}

fn path_element(line: Line) -> Html { "<path d=\"{path_data([line])}\"/>\n" }
