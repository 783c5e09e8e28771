path { fill: none; stroke-linejoin: round; stroke-linecap: round; vector-effect: non-scaling-stroke }

.grid { stroke: var(--border); opacity: 0.55 }
.ground { stroke: var(--muted-foreground) }
.axis { stroke: var(--muted-foreground); stroke-dasharray: 10 4 1 4 }

.mirror { fill: #c8693c14; stroke: #c8693c66 }
.half { fill: #c8693c33 }
#profile { stroke: var(--foreground); stroke-width: 1.75 }
.bud { fill: color-mix(in srgb, var(--ledge) 7%, transparent); stroke: var(--ledge); stroke-opacity: 0.4 }

.ledge { stroke: var(--ledge); stroke-width: 4 }
.ledge.bare { stroke: var(--narrow-ledge); stroke-dasharray: 0 6 }
.ledge.cramped { stroke: var(--cramped-ledge); stroke-dasharray: 6 3; stroke-linecap: butt }
.fresh { stroke: var(--fresh); stroke-width: 2.5 }
.handle { fill: var(--card); stroke: var(--foreground); stroke-width: 2; cursor: grab }
.handle.picked { fill: var(--fresh) }

text { font-size: 23px; text-anchor: middle }
.size, text.cramped { font-weight: 600; stroke: var(--card); stroke-width: 7; paint-order: stroke }
.size { fill: var(--ledge) }
text.cramped { fill: var(--cramped-ledge); text-anchor: end }
.side { fill: var(--muted-foreground); font-style: italic }
