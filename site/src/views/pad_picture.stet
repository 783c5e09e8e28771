// What the drawing pad shows: the profile, its mirror image, and what becomes of each ledge.
import ../drawing/labels { room_for, spread }
import ../drawing/lines { Point, path_data, point_at }
import ../drawing/shapes { shapes_for }
import ../drawing/tower
import ../hand
import ../rules/ledges { find_ledges }
import ../rules/profile { max_height, max_reach }
import ../rules/spire { main_tower }
import ../studio

pub view PadPicture() {
  live profile = studio.design.profile
  live half = @profile.corners.map(point_at)
  live points = tower.outline(@profile)
  live outline = path_data([@points])
  live stretches =
    studio.cluster.seats.map(seat => main_tower.stretch_on(seat, studio.design.settings.bud_height))
  live bud_outlines = shapes_for(Set.of(@stretches), [@points])

  <g transform="scale(1 -1)">
    <Grid/>
    <path class="mirror" d={@outline}/>
    <path class="half" d={path_data([@half + [Point { x: 0.0, y: 0.0 }]])}/>
    <path class="axis" d="M0 0V{max_height}"/>
    <clipPath id="outside-wall">
      <path d="M-2000 0H2000V3000H-2000Z{@outline}" clip-rule="evenodd"/>
    </clipPath>
    for i, seat in studio.cluster.seats key i {
      <g clip-path={if seat.leans { "url(#outside-wall)" } else { none }}>
        <path
          class="bud"
          d={@bud_outlines.get(@stretches[i])}
          transform="scale(0.01) translate({seat.x} {seat.y}) scale({seat.size})"
        />
      </g>
    }
    <path id="profile" d={path_data([@half])}/>
    for i, ledge in find_ledges(@profile, studio.cluster.growth.grade) key i {
      is_cramped = studio.cramped.has(ledge)
      <path
        class="ledge"
        class.cramped={is_cramped}
        class.bare={not is_cramped and not studio.cluster.seats.any(seat => seat.ledge == ledge)}
        d={path_data([ledge.surface(@profile).map(point_at)])}
      />
    }
  </g>
  <Labels/>
  <g transform="scale(1 -1)">
    if hand.tool == :corners { <Handles/> }
    if studio.pending is not none {
      <path class="fresh" d={path_data([studio.fresh.map(point_at)])}/>
    }
  </g>
  <text class="side" x={-max_reach / 2} y="29">"mirrored"</text>
  <text class="side" x={max_reach / 2} y="29">"draw on this side"</text>
}

view Handles() {
  for i, corner in studio.design.profile.corners key i {
    is_picked = hand.picked == i
    <circle
      class="handle"
      class.picked={is_picked}
      cx={corner.x}
      cy={corner.y}
      r={if is_picked { 10 } else { 5 }}
    />
  }
}

view Grid() {
  <g class="grid">
    for x in -max_reach..=max_reach by 40 { <path d="M{x} 0V{max_height}"/> }
    for y in 40..=max_height by 40 { <path d="M{-max_reach} {y}H{max_reach}"/> }
  </g>
  <path class="ground" d="M{-max_reach} 0H{max_reach}"/>
}

view Labels() {
  live ledges =
    (studio.cluster.seats.map(seat => seat.ledge) + studio.cramped).sorted_by(ledge => ledge.first)
  live heights = spread(@ledges.map(ledge => ledge.outer.y - 16))

  <g style.--room="{room_for(@ledges.size)}px">
    for i, ledge in @ledges key i {
      if studio.cluster.seats.first_where(it => it.ledge == ledge) is some(seat) {
        x = ledge.outer.x + 12
        <text class="size" class.leans={seat.leans} x={x} y={-@heights[i]} style.--x="{x}px">
          if seat.leans { "{seat.size}%, leans" } else { "{seat.size}%" }
        </text>
      } else {
        <text class="cramped" x={ledge.outer.x - 8} y={-@heights[i]}>"no headroom"</text>
      }
    }
  </g>
}
