// The front view of the whole cluster.
import ../drawing/lines { path_data, point_at }
import ../drawing/tower
import ../studio

const margin = 40.0

pub view Elevation() {
  // The frame has a least size, so that it holds still while most corrections are drawn.
  live reach = max(studio.size.x, 340.0) + margin
  live top = max(studio.size.y, 860.0) + margin

  <svg
    id="elevation"
    viewBox="{0.0 - @reach} {0.0 - @top} {2.0 * @reach} {@top + margin}"
    preserveAspectRatio="xMidYMax"
    role="img"
    aria-label="Front view of {studio.layers.size.with_noun("spire", "spires")}"
  >
    <g transform="scale(1 -1)">
      <circle class="sun" cy="600" r="330"/>
      <rect class="ground" x="-5000" y="-2000" width="10000" height="2000"/>
      <Stonework/>
    </g>
  </svg>
}

// Each spire is painted over those behind it.
view Stonework() {
  live fresh = (studio.pending?.stretch() else []).map(point_at)
  live has_fresh = not @fresh.is_empty()
  live is_carved = studio.design.settings.is_carved

  <defs>
    <path id="fresh" d={path_data([@fresh, @fresh.map(point => point.mirrored())])} fill="none"/>
    <path id="outline" d={path_data([tower.outline(studio.design.profile)])}/>
    <path id="carving" d={path_data(tower.carving(studio.design.profile))} fill="none"/>
    for generation in 0..=4 {
      <linearGradient id="stone-{generation}" class="generation-{generation}">
        <stop class="lit" offset="0.2"/>
        <stop class="shaded" offset="0.9"/>
      </linearGradient>
    }
  </defs>
  <g class="stonework">
    for i, layer in studio.layers key i {
      // Smaller spires have finer lines, but not in proportion, or they'd vanish.
      line_width = (1.8 / layer.scale.pow(0.62)).round_to(2)
      <g
        class="spire generation-{layer.generation}"
        transform="translate({layer.x} {layer.y}) scale({layer.scale})"
        stroke-width={line_width}
      >
        <use href="#outline"/>
        if layer.can_be_carved() {
          if @is_carved { <use href="#carving" class="carving"/> }
          if @has_fresh {
            <use href="#fresh" class="fresh" stroke-width={3.0 * line_width}/>
          }
        }
      </g>
    }
  </g>
}
