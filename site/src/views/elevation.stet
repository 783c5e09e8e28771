// The front view of the whole cluster.
import ../drawing/coats { Half, coats_of }
import ../drawing/layers { Layer }
import ../drawing/lines { Line, path_data, point_at }
import ../drawing/shapes { shapes_for }
import ../drawing/tower
import ../rules/spire { Stretch }
import ../studio

const margin = 40.0
const pen_width = 0.9

pub table Finish | label: Str {
  stone          | "Stone"
  ink            | "Ink"
}

pub view Elevation(finish: Finish) {
  // The frame has a least size, so that it holds still while most corrections are drawn.
  live reach = max(studio.size.x, 340.0) + margin
  live top = max(studio.size.y, 860.0) + margin

  <svg
    id="elevation"
    class={finish.name}
    viewBox="{0.0 - @reach} {0.0 - @top} {2.0 * @reach} {@top + margin}"
    preserveAspectRatio="xMidYMax"
    role="img"
    aria-label="Front view of {studio.layers.size.with_noun("spire", "spires")}"
  >
    <g transform="scale(1 -1)">
      <circle class="sun" cy="600" r="330"/>
      <rect class="ground" x="-5000" y="-2000" width="10000" height="2000"/>
      // Cutting lines is too slow to follow a pointer, and unshaded stone looks the same.
      if finish == :ink and studio.pending is none {
        <Penwork/>
      } else {
        <Stonework finish={finish}/>
      }
    </g>
  </svg>
}

// The very lines that a plotter would draw.
view Penwork() {
  <g class="penwork" stroke-width={pen_width}>
    for generation, lines in studio.pen_lines key generation { <path d={path_data(lines)}/> }
  </g>
}

// Each spire is painted over those behind it.
view Stonework(finish: Finish) {
  live profile = studio.design.profile
  live fresh = studio.fresh.map(point_at)
  live has_fresh = not @fresh.is_empty()
  live is_carved = studio.design.settings.is_carved
  live bud_height = studio.design.settings.bud_height
  live stretches = Set.of(studio.layers.map(layer => layer.stretch))
  live coats = coats_of(studio.layers, @profile)

  <defs>
    <Shapes name="outline" stretches={@stretches} lines={[tower.outline(@profile)]}/>
    <Shapes name="carving" stretches={@stretches} lines={tower.carving(@profile)}/>
    <Shapes
      name="fresh"
      stretches={@stretches}
      lines={[@fresh, @fresh.map(point => point.mirrored())]}
    />
    for generation in 0..=4 {
      <linearGradient id="stone-{generation}" class="generation-{generation}">
        <stop class="lit" offset="0.2"/>
        <stop class="shaded" offset="0.9"/>
      </linearGradient>
    }
    <clipPath id="left-half"><rect x="-5000" y="-100" width="5000" height="5000"/></clipPath>
    <clipPath id="right-half"><rect x="0" y="-100" width="5000" height="5000"/></clipPath>
  </defs>
  <g class="stonework">
    for i, coat in @coats key i {
      <KeptTo half={coat.half}>
        <Spire
          layer={coat.layer}
          shape={shape_number(coat.layer.stretch, @bud_height)}
          finish={finish}
          is_carved={@is_carved}
          has_fresh={@has_fresh}
        />
      </KeptTo>
    }
  </g>
}

// The lines once for each stretch, with an id such as "outline-0" for the spires to use.
view Shapes(name: HtmlName, stretches: Set<Stretch>, lines: [Line]) {
  live bud_height = studio.design.settings.bud_height

  for stretch, shape in shapes_for(stretches, lines) key shape_number(stretch, @bud_height) {
    <path id="{name}-{shape_number(stretch, @bud_height)}" d={shape}/>
  }
}

// Numbering down from Bud height lets nearly every bud keep its number as that slider moves, which
// is quicker than pointing thousands of them at other shapes.
fn shape_number(stretch: Stretch, bud_height: Stretch) -> Int { Int(bud_height) - stretch }

// Few spires are cut, so the thousands of others do without the extra group.
view KeptTo(half: Half?, children: view()) {
  if half is some(kept) {
    <g clip-path={if kept == :left { "url(#left-half)" } else { "url(#right-half)" }}>
      children()
    </g>
  } else {
    children()
  }
}

view Spire(layer: Layer, shape: Int, finish: Finish, is_carved: Bool, has_fresh: Bool) {
  line_width = (line_width_for(finish, layer.scale) / layer.scale).round_to(2)

  <g
    class="spire generation-{layer.generation}"
    transform="translate({layer.x} {layer.y}) scale({layer.scale})"
    stroke-width={line_width}
  >
    <use href="#outline-{shape}"/>
    if layer.can_be_carved() {
      if is_carved { <use href="#carving-{shape}" class="carving"/> }
      if has_fresh {
        <use href="#fresh-{shape}" class="fresh" stroke-width={3.0 * line_width}/>
      }
    }
  </g>
}

// In stone, smaller spires have finer lines, though not in proportion, or they'd vanish.
fn line_width_for(finish: Finish, scale: F64) -> F64 {
  if finish == :ink { pen_width } else { 1.8 * scale.pow(0.38) }
}
