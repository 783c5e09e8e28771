// The front view of the whole cluster.
import ../drawing/layers { extent }
import ../drawing/lines { path_data }
import ../drawing/tower
import ../studio

const margin = 40.0

pub view Elevation() {
  live size = extent(studio.layers, studio.design.profile)

  // The frame has a least size, so that it holds still while most corrections are drawn.
  live reach = max(@size.x, 340.0) + margin
  live top = max(@size.y, 860.0) + margin

  <svg
    id="elevation"
    viewBox="{0.0 - @reach} {0.0 - @top} {2.0 * @reach} {@top + margin}"
    preserveAspectRatio="xMidYMax"
    role="img"
    aria-label="Front view of {studio.layers.size.with_noun("spire", "spires")}"
  >
    <g transform="scale(1 -1)">
      <circle class="sun" cy="600" r="330"/>
      <rect class="ground" x="-5000" y="-2000" width="10000" height="2000"/>
      <Stonework/>
    </g>
  </svg>
}

// Each spire is painted over those behind it.
view Stonework() {
  <defs>
    <path id="outline" d={path_data([tower.outline(studio.design.profile)])}/>
    <path id="carving" d={path_data(tower.carving(studio.design.profile))} fill="none"/>
    for generation in 0..=4 {
      <linearGradient id="stone-{generation}" class="generation-{generation}">
        <stop class="lit" offset="0.2"/>
        <stop class="shaded" offset="0.9"/>
      </linearGradient>
    }
  </defs>
  <g class="stonework">
    for i, layer in studio.layers key i {
      // Smaller spires have finer lines, but not in proportion, or they'd vanish.
      <g
        class="spire generation-{layer.generation}"
        transform="translate({layer.x} {layer.y}) scale({layer.scale})"
        stroke-width={(1.8 / layer.scale.pow(0.62)).round_to(2)}
      >
        <use href="#outline"/>
        if studio.design.settings.is_carved and layer.can_be_carved() {
          <use href="#carving" class="carving"/>
        }
      </g>
    }
  </g>
}
