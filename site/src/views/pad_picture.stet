// What the drawing pad shows: the profile, its mirror image, and what becomes of each ledge.
import ../drawing/lines { Point, path_data, point_at }
import ../drawing/tower
import ../hand
import ../rules/ledges { Ledge, find_ledges }
import ../rules/profile { max_height, max_reach }
import ../studio

pub view PadPicture() {
  live profile = studio.design.profile
  live half = @profile.corners.map(point_at)
  live outline = path_data([tower.outline(@profile)])

  <g transform="scale(1 -1)">
    <Grid/>
    <path class="mirror" d={@outline}/>
    <path class="half" d={path_data([@half + [Point { x: 0.0, y: 0.0 }]])}/>
    <path class="axis" d="M0 0V{max_height}"/>
    for i, seat in studio.cluster.seats key i {
      <path
        class="bud"
        d={@outline}
        transform="scale(0.01) translate({seat.x} {seat.y}) scale({seat.size})"
      />
    }
    <path id="profile" d={path_data([@half])}/>
    for i, ledge in find_ledges(@profile, studio.cluster.growth.grade) key i {
      is_cramped = studio.cramped.has(ledge)
      <path
        class="ledge"
        class.cramped={is_cramped}
        class.bare={not is_cramped and not studio.cluster.seats.any(seat => seat.ledge == ledge)}
        d={path_data([ledge.surface(@profile).map(point_at)])}
      />
    }
    if hand.tool == :corners { <Handles/> }
    if studio.pending is some(change) {
      <path class="fresh" d={path_data([change.stretch().map(point_at)])}/>
    }
  </g>
  for i, seat in studio.cluster.seats key i { <SizeLabel ledge={seat.ledge} size={seat.size}/> }
  for i, ledge in studio.cramped key i {
    <text class="cramped" x={ledge.outer.x - 8} y={28 - ledge.outer.y}>"no headroom"</text>
  }
  <text class="side" x={-max_reach / 2} y="29">"mirrored"</text>
  <text class="side" x={max_reach / 2} y="29">"draw on this side"</text>
}

view Handles() {
  for i, corner in studio.design.profile.corners key i {
    is_picked = hand.picked == i
    <circle
      class="handle"
      class.picked={is_picked}
      cx={corner.x}
      cy={corner.y}
      r={if is_picked { 10 } else { 5 }}
    />
  }
}

view Grid() {
  <g class="grid">
    for x in -max_reach..=max_reach by 40 { <path d="M{x} 0V{max_height}"/> }
    for y in 40..=max_height by 40 { <path d="M{-max_reach} {y}H{max_reach}"/> }
  </g>
  <path class="ground" d="M{-max_reach} 0H{max_reach}"/>
}

view SizeLabel(ledge: Ledge, size: Int) {
  <text class="size" x={min(ledge.outer.x + 36, max_reach + 10)} y={24 - ledge.outer.y}>
    "{size}%"
  </text>
}
