// The front view of the whole cluster.
import ../drawing/coats { coats_of }
import ../drawing/layers { Layer, factor_of }
import ../drawing/lines { Line, path_data, point_at, stretched }
import ../drawing/tower
import ../studio

const margin = 40.0
const pen_width = 0.9

pub table Finish | label: Str {
  stone          | "Stone"
  ink            | "Ink"
}

pub view Elevation(finish: Finish) {
  // The frame has a least size, so that it holds still while most corrections are drawn.
  live reach = max(studio.size.x, 340.0) + margin
  live top = max(studio.size.y, 860.0) + margin

  <svg
    id="elevation"
    class={finish.name}
    viewBox="{0.0 - @reach} {0.0 - @top} {2.0 * @reach} {@top + margin}"
    preserveAspectRatio="xMidYMax"
    role="img"
    aria-label="Front view of {studio.layers.size.with_noun("spire", "spires")}"
  >
    <g transform="scale(1 -1)">
      <circle class="sun" cy="600" r="330"/>
      <rect class="ground" x="-5000" y="-2000" width="10000" height="2000"/>
      // Cutting lines is too slow to follow a pointer, and unshaded stone looks the same.
      if finish == :ink and studio.pending is none {
        <Penwork/>
      } else {
        <Stonework finish={finish}/>
      }
    </g>
  </svg>
}

// The very lines that a plotter would draw.
view Penwork() {
  <g class="penwork" stroke-width={pen_width}>
    for generation, lines in studio.pen_lines key generation { <path d={path_data(lines)}/> }
  </g>
}

// Each spire is painted over those behind it.
view Stonework(finish: Finish) {
  live fresh = studio.fresh.map(point_at)
  live has_fresh = not @fresh.is_empty()
  live is_carved = studio.design.settings.is_carved
  live bud_stretch = factor_of(studio.design.settings.bud_height)
  live held_back = Set.of(studio.layers.filter_map(layer => held_back_to(layer, @bud_stretch)))
  live coats = coats_of(studio.layers, studio.design.profile)

  <defs>
    <Shapes prefix="" stretch={1.0} fresh={@fresh}/>
    <Shapes prefix="bud-" stretch={@bud_stretch} fresh={@fresh}/>
    for percent in @held_back {
      <Shapes prefix="bud-{percent}-" stretch={F64(percent) / 100.0} fresh={@fresh}/>
    }
    for generation in 0..=4 {
      <linearGradient id="stone-{generation}" class="generation-{generation}">
        <stop class="lit" offset="0.2"/>
        <stop class="shaded" offset="0.9"/>
      </linearGradient>
    }
    <clipPath id="left-half"><rect x="-5000" y="-100" width="5000" height="5000"/></clipPath>
    <clipPath id="right-half"><rect x="0" y="-100" width="5000" height="5000"/></clipPath>
  </defs>
  <g class="stonework">
    for i, coat in @coats key i {
      prefix = prefix_for(coat.layer, @bud_stretch)
      if coat.half is some(half) {
        <g clip-path={if half == :left { "url(#left-half)" } else { "url(#right-half)" }}>
          <Spire
            layer={coat.layer}
            prefix={prefix}
            finish={finish}
            is_carved={@is_carved}
            has_fresh={@has_fresh}
          />
        </g>
      } else {
        <Spire
          layer={coat.layer}
          prefix={prefix}
          finish={finish}
          is_carved={@is_carved}
          has_fresh={@has_fresh}
        />
      }
    }
  </g>
}

// The percent that a bud is stretched by, if its parent keeps it from the full Bud height.
fn held_back_to(layer: Layer, bud_stretch: F64) -> Int? {
  if layer.generation == 0 or layer.stretch == bud_stretch { return none }
  (layer.stretch * 100.0).round().to_int()
}

// What the ids of this spire's shapes begin with.
fn prefix_for(layer: Layer, bud_stretch: F64) -> HtmlName {
  if held_back_to(layer, bud_stretch) is some(percent) { return "bud-{percent}-" }
  if layer.generation == 0 { "" } else { "bud-" }
}

// Each stretch has shapes of its own, since a transform would stretch the lines' thickness too.
view Shapes(prefix: HtmlName, stretch: F64, fresh: Line) {
  live outline = stretched(tower.outline(studio.design.profile), stretch)
  live carving = tower.carving(studio.design.profile).map(line => stretched(line, stretch))
  live right = stretched(fresh, stretch)

  <path
    id="{prefix}fresh"
    d={path_data([@right, @right.map(point => point.mirrored())])}
    fill="none"
  />
  <path id="{prefix}outline" d={path_data([@outline])}/>
  <path id="{prefix}carving" d={path_data(@carving)} fill="none"/>
}

view Spire(layer: Layer, prefix: HtmlName, finish: Finish, is_carved: Bool, has_fresh: Bool) {
  line_width = (line_width_for(finish, layer.scale) / layer.scale).round_to(2)

  <g
    class="spire generation-{layer.generation}"
    transform="translate({layer.x} {layer.y}) scale({layer.scale})"
    stroke-width={line_width}
  >
    <use href="#{prefix}outline"/>
    if layer.can_be_carved() {
      if is_carved { <use href="#{prefix}carving" class="carving"/> }
      if has_fresh {
        <use href="#{prefix}fresh" class="fresh" stroke-width={3.0 * line_width}/>
      }
    }
  </g>
}

// In stone, smaller spires have finer lines, though not in proportion, or they'd vanish.
fn line_width_for(finish: Finish, scale: F64) -> F64 {
  if finish == :ink { pen_width } else { 1.8 * scale.pow(0.38) }
}
